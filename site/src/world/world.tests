import ../rules/card { CardId }
import ../rules/game { table_count, table_of }
import ../rules/logbook { Act }
import ../rules/routes { pull_for }

pub fn run_for(edit world: World, seconds: Int) -> List<Event> {
  var events = List<Event>()
  for _ in 0..seconds * 10 { events.append(world.step(0.1)) }
  events
}

// Lets the bags land and the cascades finish, with nobody writing any more.
pub fn settle(edit world: World) -> List<Event> {
  var events = replace(edit world.untold, []), seconds = 0.0
  while not world.post.bags.is_empty() or world.clubhouses.any(one => not one.unread.is_empty()) {
    expect seconds < 300
    seconds += 0.1
    world.time += 0.1
    world.squall.step(0.1)
    world.carry_bags(0.1)
    world.land_bags()
    events.append(replace(edit world.untold, []))
    for edit clubhouse in world.clubhouses { clubhouse.step(0.1, world.time, edit events) }
  }

  events
}

// Has one bag finish its leg and land, while no time passes.
pub fn fly_home(edit world: World, number: Int) {
  world.post.carry(
    world.post.bags.find_where(bag => bag.number == number) else panic("it's out"),
    2,
  )
  world.land_bags()
}

// Checks the three rules against the events that a viewer sees. The order isn't judged by the
// counts.
pub fn expect_rules_kept(world: World, events: [Event]) {
  var seen = all_clubs.map(_ => List<CardId>()), pasts = Map<CardId, List<CardId>>()
  for event in events {
    if event.what is :wrote(card) {
      // A card's counts never claim more than its writer has been seen to read.
      expect card.counts.sum() == seen[event.club].size
      pasts[card.id] = seen[event.club]
      seen[event.club].push(card.id)
    } else if event.what is :opened(opening) {
      past = pasts.get(opening.card.id) else panic("nobody wrote that card")
      expect past.all(id => seen[event.club].has(id)) and not seen[event.club].has(opening.card.id)
      seen[event.club].push(opening.card.id)
    }
  }

  expect_logged(world, events, seen)
  for clubhouse in world.clubhouses {
    expect seen[clubhouse.club].size == pasts.size and clubhouse.orbit.satellites.is_empty()
    for table in 0..table_count {
      expect clubhouse.tables[table].board == world.clubhouses[0].tables[table].board
    }
  }
}

// Each club's line has what a viewer saw it do. `seen` has the cards that it wrote or read.
fn expect_logged(world: World, events: [Event], seen: [List<CardId>]) {
  kept = Set.of(world.logbook.cards.map(card => card.id))
  expect kept.size == min(seen[0].size, 200)
  for club in all_clubs {
    line = world.logbook.marks.filter(mark => mark.club == club)
    expect line.filter(mark => mark.act is :wrote | :opened(_)).map(mark => mark.id)
      == seen[club].filter(id => kept.has(id))

    var unopened = List<(CardId, Act)>()
    for event in events.filter(one => one.club == club) {
      if event.what is :held(card) { unopened.push((card.id, :held)) }
      if event.what is :duplicate(card) { unopened.push((card.id, :thrown_away)) }
    }

    expect line.filter(mark => mark.act is :held | :thrown_away).map(mark => (mark.id, mark.act))
      == unopened.filter(((id, _)) => kept.has(id))
  }
}

test "left alone, replies overtake moves, games are won, and every club reads everything" {
  var world = World(1)
  events = run_for(edit world, 240) + settle(edit world)
  expect_rules_kept(world, events)
  expect events.count(event => event.what is :held(_)) > 50
  expect events.any(event => event.what is :straggler(_, freed) and freed >= 3)
  expect events.count(event => event.what is :won) >= 3
  expect events.any(event => event.what is :wrote(card) and card.message is :cheer(_))
}

type Meddling =
  | open(Pair)
  | close(Pair)
  | stretch(Pair, i8)
  | pin(u8)
  | deliver(u8, Club)
  | greet(Club)

type Meddlings = List<Meddling> where it.size <= 100

test "whatever a learner does, every club opens every card once, and in order" (
  meddlings: Meddlings,
  seed: u8,
) {
  set_time_limit(8m)
  var world = World(seed), events = List<Event>()
  for meddling in meddlings {
    events.append(run_for(edit world, 2))
    match meddling {
      :open(ends) => world.open_route(ends)
      :close(ends) => _ = world.close_route(ends)
      :stretch(ends, pull) => world.stretch(ends, shading.vec2(0, F32(pull) * 2))
      :greet(club) => world.greet(club)
      :pin(pick) => {
        bag = world.post.bags.get(Int(pick) % max(world.post.bags.size, 1)) else continue
        world.holds.pin(bag.number)
      }
      :deliver(pick, club) => {
        bag = world.post.bags.get(Int(pick) % max(world.post.bags.size, 1)) else continue
        world.deliver(bag.number, club)
      }
    }
  }

  world.holds.unpin_all()
  events.append(settle(edit world))
  expect_rules_kept(world, events)
}

test "the cards in orbit are the held ones, and those that a cascade hasn't reached yet" {
  var world = World(2)
  for _ in 0..600 {
    _ = world.step(0.1)
    for clubhouse in world.clubhouses {
      waiting = world.post.mailboxes[clubhouse.club].held + clubhouse.unread.map(next => next.card)
      expect clubhouse.orbit.satellites.size == waiting.size
      expect clubhouse.orbit.satellites.all(
        satellite => waiting.any(card => card.id == satellite.card.id)
      )
    }
  }
}

test "a club that's kept waiting for a move sends a greeting, so none is silent for long" {
  var world = World(4)
  events = run_for(edit world, 60)
  expect events.any(event => event.what is :wrote(card) and card.message is :greeting)
  expect world.post.ledger.counts.all(count => count >= 5)
}

test "a club that wins leaves the game on its board for four seconds, even if it begins the next" {
  var world = World(1), wins = 0
  while wins < 4 {
    expect world.time < 600
    for event in world.step(0.1) {
      if event.what is not :won { continue }
      var later = copy world
      _ = run_for(edit later, 3)
      for _ in 0..9 { _ = later.step(0.1) }
      expect later.clubhouses[event.club].tables[table_of(event.club)].board.is_over()
      wins += 1
    }
  }
}

test "a bag leaves its sender's mailbox and ends at the next club's, after its route's delay" {
  var world = World(1)
  world.squall = Squall { spot: vec2(9, 9), is_held: true }
  world.greet(4)
  _ = world.step(0.01)
  for bag in world.post.bags.filter(bag => bag.from == 4) {
    expect (world.place_of(bag) - world.chart.mailbox(4)).length() < 0.01
    expect (world.place_of(Bag { ..bag, progress: 1 }) - world.chart.mailbox(bag.to)).length()
      < 0.01
  }

  // The route from Erica to Coral takes 12.9 seconds.
  first = CardId { writer: 4, number: 1 }
  for _ in 0..128 { _ = world.step(0.1) }
  expect not world.post.mailboxes[2].has_received(first)
  for _ in 0..2 { _ = world.step(0.1) }
  expect world.post.mailboxes[2].has_received(first)
}

test "a bag on the slowest route gets there, even with the squall held over it all the way" {
  var world = World(1)
  ends = Pair { low: 2, high: 4 }
  world.stretch(ends, vec2(0, pull_for(24)))
  _ = world.post.write(4, :greeting, world.network.signposts())
  var seconds = 0
  while world.post.bags.first_where(bag => bag.from == 4 and bag.to == 2) is some(bag) {
    expect seconds <= 500
    world.squall.spot = world.leg_of(bag).at(bag.progress) / world.chart.radius
    world.carry_bags(1)
    world.land_bags()
    seconds += 1
  }

  expect seconds >= 470 and world.post.mailboxes[2].diary.has(CardId { writer: 4, number: 1 })
}

test "a new route carries spare copies in both directions" {
  for (writer, helper, waiter) in [(4, 3, 1), (0, 1, 3)] {
    var world = World(1)
    card = world.post.write(writer, :greeting, world.network.signposts())
    at = world.post.bags.find_where(bag => bag.to == helper) else panic("they're neighbors")
    expect world.post.land(at, world.network.signposts()) is :opened(_)
    world.open_route(Pair { low: 1, high: 3 })
    spares = world.post.bags.filter(bag => bag.from == helper and bag.to == waiter)
    expect spares.map(bag => (bag.card.id, bag.addressees)) == [(card.id, [waiter])]
  }
}

// How each bag that's on the route already is treated.
type Hindrance = left_alone | pinned | in_hand

test "a route that opens sends a spare of just those cards that aren't flying freely along it" (
  hindrances: [Hindrance; 8],
  seed: u8,
) {
  set_time_limit(8m)
  var world = World(seed)
  _ = run_for(edit world, 15)
  for ends in world.network.routes.map(route => route.ends) {
    for at, bag in world.post.bags.filter(bag => world.route_of(bag).ends == ends) {
      match hindrances[at % 8] {
        :left_alone => continue
        :pinned => world.holds.pin(bag.number)
        :in_hand => world.holds.pick_up(bag.number)
      }
    }

    _ = world.close_route(ends)
    before = copy world
    world.open_route(ends)
    for (from, to) in [(ends.low, ends.high), (ends.high, ends.low)] {
      for card in world.logbook.cards {
        free = free_bags(before, card.id, from, to)
        is_due = world.post.mailboxes[from].diary.has(card.id)
          and not world.post.mailboxes[to].has_received(card.id)
        expect free_bags(world, card.id, from, to) == if is_due { max(free, 1) } else { free }
      }
    }
  }
}

fn free_bags(world: World, id: CardId, from: Club, to: Club) -> Int {
  world.post.bags.count(
    bag => (bag.from, bag.to) == (from, to)
      and bag.is_taking(id, to)
      and not world.holds.stops(bag.number)
  )
}
