// What a delivery by hand does to the world. hand.tests has the drops that make one.
import ../kit/names { bag_with }
import ../rules/card { CardId }
import ../rules/clubs { all_clubs }
import ./events { Event }
import ./threads { expect_exact_threads }
import ./world { World, expect_rules_kept, fly_home, run_for, settle }

test "Amber 6 and Amber 7 open at Delft at once, and their cascades wait for the world to go on" {
  var world = World.under_way()
  world.deliver(bag_with(world, "Amber 6, to Delft").number, 3)
  expect world.post.mailboxes[3].diary.counts == [6, 6, 8, 7, 8, 6] and world.longest_cascade == 4
  expect threads.at_club(world, 3).map(thread => (thread.held, thread.missing))
    == [(CardId { writer: 1, number: 7 }, CardId { writer: 0, number: 7 })]

  world.deliver(bag_with(world, "Amber 7, to Delft").number, 3)
  expect world.post.mailboxes[3].diary.counts == [7, 7, 8, 7, 8, 6]
  expect world.post.mailboxes[3].held.is_empty() and threads.at_club(world, 3).is_empty()
  expect world.clubhouses[3].orbit.satellites.size == 7 and world.sparks.all.is_empty()

  frame: F32 = each(1.0 / 60, 0.2)
  var events = List<Event>(), start = copy world.time
  while world.time + F64(frame) <= start + 3 { events.append(world.step(frame)) }
  at_delft = events.filter(event => event.club == 3)
  expect at_delft.filter_map(event => if event.what is :straggler(_, freed) {
    some(freed)
  } else {
    none
  }) == [4, 1]

  opened = at_delft.filter_map(event => if event.what is :opened(opening) {
    some((opening.card.id.writer, opening.card.id.number))
  } else {
    none
  })

  expect opened[..7] == [(0, 6), (1, 6), (2, 7), (4, 8), (2, 8), (0, 7), (1, 7)]
}

test "a bag that's delivered where it was bound is logged just as if it had landed there" {
  start = World.under_way()
  for bag in start.post.bags.filter(bag => bag.addressees.has(bag.to)) {
    var by_hand = copy start, by_air = copy start
    by_hand.deliver(bag.number, bag.to)
    fly_home(edit by_air, bag.number)
    expect by_hand.logbook.marks == by_air.logbook.marks
    expect by_hand.logbook.marks.size > start.logbook.marks.size
  }
}

test "any bag can be delivered to any club, which moves no other bag and loses no card" {
  set_time_limit(4m)
  club = each(all_clubs)
  var start = World(1)
  story = run_for(edit start, 30)
  for bag in copy start.post.bags { start.holds.pin(bag.number) }
  expect start.post.bags.size >= 20

  for bag in start.post.bags {
    var world = copy start
    world.deliver(bag.number, club)
    expect world.post.mailboxes[club].has_received(bag.card.id)
    expect_exact_threads(world, club)

    others = start.post.bags.filter(other => other.number != bag.number)
    expect world.post.bags[..others.size].map(other => (other.number, world.place_of(other)))
      == others.map(other => (other.number, start.place_of(other)))
    expect world.post.bags[others.size..].all(
      sent => sent.card.id == bag.card.id and sent.from == club
    )
    expect world.holds.pinned == Set.of(others.map(other => other.number))

    world.holds.unpin_all()
    events = story + settle(edit world)
    expect_rules_kept(world, events)
  }
}
