import shading { vec2 }
import ../rules/bag { Bag }
import ./events { Event }

fn run_for(edit world: World, edit hand: Hand, seconds: Int) -> List<Event> {
  var events = List<Event>()
  for _ in 0..seconds * 10 {
    hand.step(edit world, 0.1)
    events.append(world.step(0.1))
  }

  events
}

fn find(world: World, number: Int) -> Bag? {
  world.post.bags.first_where(bag => bag.number == number)
}

// Presses on a bag that's halfway along a slow route, and returns it.
fn grab(edit world: World, edit hand: Hand) -> Bag {
  slow =
    world.post.bags.first_where(bag => world.route_of(bag).delay() > 8 and 0.2 < bag.progress < 0.8)
  bag = slow else panic("the slow routes are busy")
  hand.press(edit world, world.place_of(bag) - vec2(0, 10))
  expect world.holds.in_hand == bag.number
  bag
}

test "cards pile up behind a bag that's held, and all open when it's let go" {
  var world = World.under_way(), hand = Hand()
  bag = grab(edit world, edit hand)
  _ = run_for(edit world, edit hand, 25)
  expect find(world, bag.number)?.progress == bag.progress
  waiting = world.post.mailboxes[bag.to].held.size
  expect waiting >= 10

  hand.release(edit world)
  events = run_for(edit world, edit hand, 15)
  expect find(world, bag.number) is none
  expect events.any(
    event => event.club == bag.to and event.what is :straggler(_, freed) and freed >= 10
  )
}

test "a bag follows the hand, and springs back to its route" {
  var world = World.under_way(), hand = Hand()
  bag = grab(edit world, edit hand)
  start = world.place_of(bag)
  hand.move_to(edit world, start + vec2(100, 40))
  _ = run_for(edit world, edit hand, 1)
  expect (world.place_of(bag) - start - vec2(100, 50)).length() < 0.01

  hand.release(edit world)
  _ = run_for(edit world, edit hand, 2)
  expect world.place_of(bag) == start and world.holds.pinned.is_empty()
}

test "a tap pins a bag until it's tapped again, and the post stays bounded meanwhile" {
  var world = World.under_way(), hand = Hand()
  bag = grab(edit world, edit hand)
  hand.release(edit world)
  _ = run_for(edit world, edit hand, 200)
  expect find(world, bag.number)?.progress == bag.progress and world.is_backed_up()
  expect world.post.bags.size == 1 and world.post.mailboxes.all(mailbox => mailbox.held.size < 45)

  _ = grab(edit world, edit hand)
  hand.release(edit world)
  expect run_for(edit world, edit hand, 30).any(event => event.what is :wrote(_))
  expect find(world, bag.number) is none and not world.is_backed_up()
}

test "a touch that's interrupted lets the bag go" {
  var world = World.under_way(), hand = Hand()
  bag = grab(edit world, edit hand)
  hand.cancel(edit world)
  expect not world.holds.stops(bag.number)
}
