import ../kit/names { bag_with }
import ../rules/routes { Pair }
import ../rules/status { Status }
import ./world { run_for }

fn status_of(subject: Subject, world: World) -> Status {
  status.at_club(world.post, subject.card, subject.reader)
}

test "by itself it follows a held card until it opens, and then finds another" {
  var world = World.under_way(), spotlight = Spotlight(world)
  first = copy (spotlight.subject else panic("some cards are held"))
  expect status_of(first, world) is :held(missing, _) and not missing.is_empty()

  unmoved = copy spotlight
  var seconds_open = 0.0
  while spotlight.subject?.card.id == first.card.id and spotlight.subject?.reader == first.reader {
    expect world.time < 200
    _ = world.step(0.1)
    spotlight.step(world, 0.1)
    if status_of(first, world) == :opened { seconds_open += 0.1 }
  }

  expect seconds_open > 2 and unmoved.framed(world) is none
  expect spotlight.subject is some(next) and status_of(next, world) is :held(_, _)
}

test "a bag that's pointed at is followed, and it counts the cards that wait for it" {
  var world = World.under_way(), spotlight = Spotlight(world)
  bag = world.post.bags.first_where(one => one.addressees == [one.to])
    else panic("some bags are on their last leg")
  world.holds.pick_up(bag.number)
  spotlight.point_at(world, :bag(bag.number))
  for _ in 0..200 {
    _ = world.step(0.1)
    spotlight.step(world, 0.1)
  }

  subject = spotlight.subject else panic("it was pointed at")
  waiting = world.post.mailboxes[bag.to].held.count(
    card => card.counts[bag.card.id.writer] >= bag.card.id.number
  )
  expect waiting > 5 and status_of(subject, world) == :on_its_way(waiting)
  expect subject.card.id == bag.card.id and spotlight.framed(world)?.place == world.place_of(bag)
}

test "a bag is shown as its next stop will get it, or its addressee if it's only passing through" {
  var world = World(1), spotlight = Spotlight(world)
  world.greet(0)
  _ = world.step(0.01)
  shared =
    world.post.bags.first_where(bag => bag.addressees == [1, 2]) else panic("they share a leg")
  spotlight.point_at(world, :bag(shared.number))
  expect spotlight.subject?.reader == 1

  // With its second leg closed, the card has to go round by a club that has a copy of its own.
  expect world.close_route(Pair { low: 1, high: 2 })
  for _ in 0..25 { _ = world.step(0.1) }
  passing = world.post.bags.first_where(bag => bag.is_taking(shared.card.id, 2))
    else panic("it's on its way")
  spotlight.point_at(world, :bag(passing.number))
  expect passing.to != 2 and spotlight.subject?.reader == 2
}

test "a pinned bag is shown for the club that still waits for it, once the other has had a spare" {
  var world = World.under_way(), spotlight = Spotlight(world)
  bag = copy (world.post.bags.first_where(one => one.from == 1 and one.addressees == [4, 5])
    else panic("Erica's and Frost's cards share a leg"))
  world.holds.pin(bag.number)
  for _ in 0..300 { _ = world.step(0.1) }
  world.open_route(Pair { low: 2, high: 5 })
  for _ in 0..300 { _ = world.step(0.1) }
  expect bag.to == 5 and world.post.mailboxes[5].diary.has(bag.card.id)

  spotlight.point_at(world, :bag(bag.number))
  subject = spotlight.subject else panic("it was pointed at")
  expect status_of(subject, world) == :on_its_way(world.post.mailboxes[4].held.size)
  expect subject.reader == 4 and spotlight.framed(world)?.place == world.place_of(bag)
}

test "skipping does nothing if there are no cards" {
  var world = World(1), spotlight = Spotlight(world)
  spotlight.skip(world, 1)
  expect spotlight.subject is none
}

test "once a chosen spare has gone, the frame follows its card, and skipping goes on from there" {
  var world = World.under_way(), spotlight = Spotlight(world)
  airship = copy bag_with(world, "Amber 6, to Delft")
  world.open_route(Pair { low: 1, high: 3 })
  spare = copy (world.post.bags.last_where(bag => bag.is_taking(airship.card.id, 3))
    else panic("Beryl has sent one"))
  spotlight.point_at(world, :bag(spare.number))
  world.deliver(spare.number, 2)
  expect spare.number != airship.number and framed_bag(spotlight, world) == airship.number

  var skipped = copy spotlight
  skipped.skip(world, 1)
  expect framed_bag(skipped, world)
    == world.post.bags.first_where(bag => bag.number > airship.number)?.number

  world.deliver(airship.number, 3)
  expect framed_bag(spotlight, world) is none
  expect spotlight.framed(world)?.place == world.chart.mailbox(3)
}

// Pins some bags and opens some routes, a second apart, which leaves second copies in the air.
fn with_spares(meddlings: [(u8, Pair)]) -> World {
  var world = World.under_way()
  for (pick, ends) in meddlings {
    world.holds.pin(world.post.bags[Int(pick) % world.post.bags.size].number)
    world.open_route(ends)
    _ = run_for(edit world, 1)
  }

  world
}

// The bag that H and D would act on, which has to be where the frame is.
fn framed_bag(spotlight: Spotlight, world: World) -> Int? {
  (bag, framed) = (try spotlight.bag(world), spotlight.framed(world))
  expect framed == Framed { target: :bag(bag.number), place: world.place_of(bag) }
  expect spotlight.subject?.card.id == bag.card.id
  bag.number
}

test "whatever spares are out, a round of N or Shift+N frames each bag and orbiting card once" (
  meddlings: [(u8, Pair); 6],
  is_forward: Bool,
) {
  set_time_limit(8m)
  world = with_spares(meddlings)
  var spotlight = Spotlight(world), bags = List<Int>(), cards = Set<(CardId, Club)>()
  in_orbit = world.clubhouses.sum(clubhouse => clubhouse.orbit.satellites.size)
  for _ in 0..world.post.bags.size + in_orbit {
    spotlight.skip(world, if is_forward { 1 } else { -1 })
    subject = spotlight.subject else panic("there are cards")
    match framed_bag(spotlight, world) {
      some(bag) => bags.push(bag)
      none => cards.add((subject.card.id, subject.reader))
    }
  }

  expect bags.sorted() == world.post.bags.map(bag => bag.number) and cards.size == in_orbit
}

test "whatever spares are out, a bag that's chosen keeps the frame for as long as it's out" (
  meddlings: [(u8, Pair); 6],
) {
  set_time_limit(8m)
  var world = with_spares(meddlings)
  var spotlights = world.post.bags.map(bag => (bag.number, Spotlight(world)))
  for edit one in spotlights { one.1.point_at(world, :bag(one.0)) }
  for _ in 0..25 {
    spotlights.retain(one => world.post.bags.any(bag => bag.number == one.0))
    for (number, spotlight) in spotlights { expect framed_bag(spotlight, world) == number }
    _ = world.step(0.2)
    for edit one in spotlights { one.1.step(world, 0.2) }
  }
}
