import ../kit/names { bag_with }
import ../rules/bag { Bag }
import ./chart { Chart }
import ./events { Event }

fn run_for(edit world: World, edit hand: Hand, seconds: Int) -> List<Event> {
  var events = List<Event>()
  for _ in 0..seconds * 10 {
    hand.step(edit world, 0.1)
    events.append(world.step(0.1))
  }

  events
}

fn find(world: World, number: Int) -> Bag? {
  world.post.bags.first_where(bag => bag.number == number)
}

// Presses on a bag that's halfway along a slow route, and returns it.
fn grab(edit world: World, edit hand: Hand) -> Bag {
  slow =
    world.post.bags.first_where(bag => world.route_of(bag).delay() > 8 and 0.2 < bag.progress < 0.8)
  bag = slow else panic("the slow routes are busy")
  hand.press(edit world, world.place_of(bag) - vec2(0, 10))
  expect world.holds.in_hand == bag.number
  bag
}

test "cards pile up behind a bag that's held, and all open when it's let go" {
  var world = World.under_way(), hand = Hand()
  bag = grab(edit world, edit hand)
  _ = run_for(edit world, edit hand, 25)
  expect find(world, bag.number)?.progress == bag.progress
  waiting = world.post.mailboxes[bag.to].held.size
  expect waiting >= 10

  _ = hand.release(edit world)
  events = run_for(edit world, edit hand, 15)
  expect find(world, bag.number) is none
  expect events.any(
    event => event.club == bag.to and event.what is :straggler(_, freed) and freed >= 10
  )
}

test "a bag follows the hand, and springs back to its route" {
  var world = World.under_way(), hand = Hand()
  bag = grab(edit world, edit hand)
  start = world.place_of(bag)
  hand.move_to(edit world, start + vec2(100, 40))
  _ = run_for(edit world, edit hand, 1)
  expect (world.place_of(bag) - start - vec2(100, 50)).length() < 0.01

  _ = hand.release(edit world)
  _ = run_for(edit world, edit hand, 2)
  expect world.place_of(bag) == start and world.holds.pinned.is_empty()
}

test "a tap pins a bag until it's tapped again, and the post stays bounded meanwhile" {
  var world = World.under_way(), hand = Hand()
  bag = grab(edit world, edit hand)
  _ = hand.release(edit world)
  _ = run_for(edit world, edit hand, 200)
  expect find(world, bag.number)?.progress == bag.progress and world.is_backed_up()
  expect world.post.bags.size == 1 and world.post.mailboxes.all(mailbox => mailbox.held.size < 45)

  _ = grab(edit world, edit hand)
  _ = hand.release(edit world)
  expect run_for(edit world, edit hand, 30).any(event => event.what is :wrote(_))
  expect find(world, bag.number) is none and not world.is_backed_up()
}

test "a touch that's interrupted lets the bag go" {
  var world = World.under_way(), hand = Hand()
  bag = grab(edit world, edit hand)
  hand.cancel(edit world)
  expect not world.holds.stops(bag.number)
}

fn drag(edit world: World, from: Vec2, to: Vec2) -> Deed? {
  var hand = Hand()
  hand.press(edit world, from)
  hand.move_to(edit world, from.mix(to, 0.5))
  hand.move_to(edit world, to)
  hand.release(edit world)
}

fn join(edit world: World, from: Int, to: Int) -> Deed? {
  drag(edit world, world.chart.mailbox(from), world.chart.mailbox(to))
}

fn buoy(world: World, route: Int) -> Vec2 { world.chart.arc(world.network.routes[route]).at(0.5) }

test "a buoy follows the hand, and the farther it goes the slower its route is" {
  var world = World(1)
  for route in [0, 3, 5] {
    goal = buoy(world, route) + vec2(20, 130)
    expect drag(edit world, buoy(world, route), goal) == :stretched_route
    expect (buoy(world, route) - goal).length() < 0.01 and world.network.routes[route].delay() > 5
  }
}

test "a line between two clubs opens a route, and another closes it" {
  var world = World(1)
  ends = Pair { low: 1, high: 4 }
  expect join(edit world, 4, 1) == :opened_route and world.network.is_open(ends)
  expect join(edit world, 1, 4) == :closed_route and not world.network.is_open(ends)
  expect drag(edit world, world.chart.mailbox(1), vec2(0, -100)) is none
  expect join(edit world, 0, 1) == :closed_route and join(edit world, 0, 3) == :closed_route
  expect join(edit world, 0, 5) fails Refusal.last_route
}

test "a tap on a club has it write at once" {
  var world = World(1)
  expect join(edit world, 5, 5) == :greeted
  expect world.step(0.01)
    .any(event => event.club == 5 and event.what is :wrote(card) and card.message is :greeting)
}

test "a new route brings a spare copy of a pinned card, and the first copy is then thrown away" {
  var world = World.under_way(), hand = Hand()
  bag = grab(edit world, edit hand)
  _ = run_for(edit world, edit hand, 20)
  helper = (bag.to + 3) % 6
  expect not world.post.mailboxes[bag.to].has_received(bag.card.id)
  expect join(edit world, helper, bag.to) == :opened_route
  world.holds.pick_up(bag.number)
  _ = run_for(edit world, edit hand, 8)
  expect world.post.mailboxes[bag.to].diary.has(bag.card.id)

  _ = hand.release(edit world)
  expect run_for(edit world, edit hand, 15).any(
    event => event.club == bag.to and event.what is :duplicate(card) and card.id == bag.card.id
  )
}

test "the squall can be dragged by its cloud, and stays put while it's held" {
  var world = World(1), hand = Hand()
  start = world.squall.place(world.chart)
  expect drag(edit world, start - vec2(0, 70), vec2(-200, -100)) == :moved_squall
  expect (world.squall.place(world.chart) - vec2(-200, -30)).length() < 0.01

  hand.press(edit world, vec2(-200, -100))
  _ = run_for(edit world, edit hand, 5)
  expect (world.squall.place(world.chart) - vec2(-200, -30)).length() < 0.01
}

test "the squall drifts on once it's let go" {
  var world = World(1), hand = Hand()
  start = world.squall.place(world.chart)
  hand.press(edit world, start - vec2(0, 70))
  _ = run_for(edit world, edit hand, 1)
  expect world.squall.place(world.chart) == start

  _ = hand.release(edit world)
  _ = run_for(edit world, edit hand, 5)
  expect (world.squall.place(world.chart) - start).length() > 10
}

test "a quick flick lets a bag go, and doesn't pin it" {
  var world = World.under_way(), hand = Hand()
  bag = grab(edit world, edit hand)
  hand.move_to(edit world, world.place_of(bag) + vec2(20, 0))
  _ = hand.release(edit world)
  expect not world.holds.stops(bag.number)
}

test "a bag that's pinned just as it leaves a mailbox can still be tapped free" {
  var world = World(1)
  world.greet(0)
  for _ in 0..2 { _ = world.step(0.01) }
  world.toggle_pin()
  bag = world.post.bags.first_where(bag => world.holds.stops(bag.number))
    else panic("one is pinned")
  sack = world.place_of(bag) - vec2(0, 10)
  expect bag.progress < 0.01 and drag(edit world, sack, sack) == :held_bag
  expect world.holds.pinned.is_empty()
}

test "a finger on a mailbox has the club write, though a bag is just leaving" {
  var world = World(1), hand = Hand()
  world.resize(Chart(0.46))
  world.greet(0)
  for _ in 0..4 { _ = world.step(0.1) }
  hand.press(edit world, world.chart.mailbox(0), pointer: :finger)
  expect hand.release(edit world) == :greeted and world.holds.pinned.is_empty()
}

// A finger comes down, slides by this many pixels in a window of this height, and is lifted.
fn slide(edit world: World, from: Vec2, pixels: F32, window_height: F32) -> Deed? {
  var hand = Hand()
  hand.press(edit world, from, pointer: :finger)
  hand.move_to(edit world, from + vec2(0.6, 0.8) * (pixels * world.chart.size.y / window_height))
  hand.release(edit world)
}

test "on any screen, a finger that slips by ten pixels has tapped, and one that goes forty hasn't" {
  screen = each(vec2(320, 568), vec2(390, 800), vec2(800, 360), vec2(768, 1024), vec2(1280, 800))
  (pixels, is_tap) = each((0, true), (5, true), (10, true), (40, false))
  var world = World(1)
  world.resize(Chart(screen.x / screen.y).shrunk(each(1.0, 0.8), vec2(0.5, 0.5)))
  deed = slide(edit world, world.chart.mailbox(0), F32(pixels), screen.y)
  expect (deed == :greeted) == is_tap

  world.greet(0)
  for _ in 0..10 { _ = world.step(0.1) }
  bag = copy world.post.bags[0]
  expect slide(edit world, world.place_of(bag), F32(pixels), screen.y) == :held_bag
  expect world.holds.pinned.size == if is_tap { 1 } else { 0 }
}

// Presses on Amber 6, which is in the open sea on its way to Delft, and carries it to this place.
fn carry_amber_6(edit world: World, edit hand: Hand, to: Vec2, pointer: Pointer = :mouse) -> Bag {
  bag = bag_with(world, "Amber 6, to Delft")
  hand.press(edit world, world.place_of(bag) - vec2(0, 10), pointer: pointer)
  hand.move_to(edit world, to)
  expect world.holds.in_hand == bag.number
  bag
}

test "a bag is delivered, and says so first, just where a drawn route would end" {
  set_time_limit(2m)
  (start, pointer) = (World.under_way(), each(Pointer.all))
  var deliveries = 0
  for k in 0..14 * 14 {
    place = start.chart.mailbox(3) + vec2(F32(k % 14) - 6.5, F32(k / 14) - 5) * 15
    var world = copy start, hand = Hand()
    hand.press(edit world, world.chart.mailbox(0))
    hand.move_to(edit world, place)
    is_on_delft = hand.sketch(world)?.ends == Pair { low: 0, high: 3 }
    expect hand.delivery(world) is none

    bag = carry_amber_6(edit world, edit hand, place, pointer: pointer)
    expect (hand.delivery(world)?.club == 3) == is_on_delft
    expect hand.release(edit world) == :held_bag and hand.delivery(world) is none
    expect world.post.mailboxes[3].diary.has(bag.card.id) == is_on_delft
    expect (find(world, bag.number) is none) == is_on_delft and not world.holds.stops(bag.number)
    if is_on_delft { deliveries += 1 }
  }

  expect 75 < deliveries < 95
}

test "a bag isn't delivered by waiting on a club, crossing it, an interruption or the logbook" {
  ending = each("cross", "interrupt", "look back")
  var world = World.under_way(), hand = Hand()
  bag = carry_amber_6(edit world, edit hand, world.chart.mailbox(3))
  _ = run_for(edit world, edit hand, 5)
  expect hand.delivery(world)?.club == 3
  match ending {
    "cross" => hand.move_to(edit world, vec2(500, 250))
    "interrupt" => hand.cancel(edit world)
    else => hand.withdraw(edit world)
  }

  expect hand.delivery(world) is none
  _ = hand.release(edit world)
  expect find(world, bag.number)?.progress == bag.progress and not world.holds.stops(bag.number)
}

test "a bag that's picked up on a club can be dropped there only once it has been off it" {
  (detour, club, is_delivered) =
    each((vec2(0, 40), 4, false), (vec2(-120, 0), 4, true), (vec2(0, 40), 3, true))
  var world = World.under_way(), hand = Hand()
  bag = bag_with(world, "Frost 7, to Erica")
  hand.press(edit world, world.place_of(bag) - vec2(0, 10))
  hand.move_to(edit world, world.chart.mailbox(4) + detour)
  hand.move_to(edit world, world.chart.mailbox(club))
  expect world.holds.in_hand == bag.number and (hand.delivery(world) is not none) == is_delivered
  _ = hand.release(edit world)
  expect world.post.mailboxes[club].has_received(bag.card.id) == is_delivered
}

test "a tap or a hold that slips over a club's edge delivers nothing" {
  (seconds, is_tap) = each((0.1, true), (2.0, false))
  var world = World.under_way(), hand = Hand()
  bag = bag_with(world, "Frost 7, to Erica")
  (off, on) = (world.place_of(bag) - vec2(25, 10), world.place_of(bag) - vec2(10, 10))
  expect targets.club_near(world, off) is none and targets.club_near(world, on) == 4
  hand.press(edit world, off, pointer: :finger)
  hand.move_to(edit world, on)
  hand.step(edit world, F32(seconds))
  _ = hand.release(edit world)
  expect find(world, bag.number) is not none and world.holds.pinned.has(bag.number) == is_tap
}

test "a key that delivers the bag in hand empties the hand, and one that delivers another doesn't" {
  var world = World.under_way(), hand = Hand()
  bag = carry_amber_6(edit world, edit hand, world.chart.mailbox(2))
  hand.deliver(edit world, Delivery { bag: bag_with(world, "Delft 7, to Beryl"), club: 1 })
  expect world.holds.in_hand == bag.number and hand.delivery(world)?.club == 2

  hand.deliver(edit world, Delivery { bag, club: 3 })
  expect world.holds.in_hand is none and hand.grip is none and hand.release(edit world) is none
}
