// How long cards stay in orbit once their mailbox has opened them.
import ../rules/card { CardId }
import ../rules/clubs { Club, all_clubs }
import ../rules/game { table_of }
import ./events { Event }
import ./world { World }

// Times each card from outside, by when its mailbox's counts first take it in.
pub data Stopwatch { started: Map<(Club, CardId), F64> = Map() }

// This is called after each frame, with that frame's events.
pub fn Stopwatch.expect_none_late(edit self, world: World, events: [Event]) {
  for _, start in @started { expect world.time - start <= 3 }
  for event in events {
    if event.what is :opened(opening) { @started.swap_remove((event.club, opening.card.id)) }
  }

  for clubhouse in world.clubhouses {
    for satellite in clubhouse.orbit.satellites {
      if world.post.mailboxes[clubhouse.club].diary.has(satellite.card.id) {
        _ = @started.get_or_insert((clubhouse.club, satellite.card.id), world.time)
      }
    }
  }
}

test "when Delft 7 is let go after 70 seconds, Beryl reads some 30 cards in 1.7 to 3 seconds" {
  frame: F32 = each(1.0 / 60, 0.1)
  var world = World.under_way()
  world.toggle_pin()
  start = copy world.time
  while world.time < start + 70 { _ = world.step(frame) }
  world.toggle_pin()

  // The mailbox that a copy of Beryl's becomes says which cards are opened, and in what order.
  bag = copy world.post.bags[0]
  var mailbox = copy world.post.mailboxes[1]
  opened = mailbox.receive(bag.card)
  expect bag.card.id == CardId { writer: 3, number: 7 } and bag.to == 1 and 26 < opened.size < 40

  var read = List<CardId>(), landed: F64? = none
  while read.size < opened.size {
    for event in world.step(frame) {
      if event.club != 1 { continue }
      if event.what is :straggler(_, _) { landed = world.time }
      if event.what is :opened(opening) { read.push(opening.card.id) }
    }
  }

  expect read == opened.map(card => card.id)
  expect 1.7 <= world.time - (landed else panic("it freed them")) <= 3
  expect world.clubhouses[1].orbit.satellites.is_empty()
  for at, table in world.clubhouses[1].tables {
    latest = opened.last_where(card => card.message is :move(move) and table_of(move.player) == at)
    if latest?.message is some(:move(move)) { expect table.board.moves.has(move) }
  }
}

test "with every club tapped four times a second, no opened card orbits for over three seconds" {
  set_time_limit(8m)
  (frames_a_second, speed) = (each(60, 10), each(0.5, 1.0, 2.0))
  var world = World.under_way(), stopwatch = Stopwatch {}
  world.toggle_pin()
  for frame in 0..130 * frames_a_second {
    if frame == 70 * frames_a_second { world.toggle_pin() }
    if frame * 4 % frames_a_second < 4 {
      for club in all_clubs { world.greet(club) }
    }

    events = world.step(F32(speed) / F32(frames_a_second))
    stopwatch.expect_none_late(world, events)
  }

  expect world.longest_cascade > 26
}

// This is README.md's example, begun at each second of the first two minutes.
test "whenever a bag is pinned, a mailbox fills, and letting it go sets off a long cascade" {
  set_time_limit(8m)
  frame: F32 = each(1.0 / 60, 0.1)
  var untouched = World.under_way()
  for _ in 0..120 {
    var world = copy untouched
    world.toggle_pin()
    while not world.is_backed_up() {
      expect world.time < untouched.time + 90
      _ = world.step(frame)
    }

    world.toggle_pin()
    let_go_at = copy world.time
    while not world.clubhouses.any(clubhouse => clubhouse.tally >= 12) {
      expect world.time < let_go_at + 30
      _ = world.step(frame)
    }

    next = untouched.time + 1
    while untouched.time < next { _ = untouched.step(frame) }
  }
}
