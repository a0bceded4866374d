import ../rules/clubs { all_clubs }
import ../rules/routes { Pair }
import ./spotlight { Spotlight }
import ./world { World, run_for }

test "after ten minutes, a pinned bag's card is forgotten, and its copy leaves no mark" {
  set_time_limit(2m)
  var world = World.under_way()
  world.toggle_pin()
  world.open_route(Pair { low: 1, high: 3 })
  _ = run_for(edit world, 600)

  // Each card up to the least of a writer's counts has been opened by all.
  mailboxes = world.post.mailboxes
  unfinished = world.post.ledger.counts.sum()
    - all_clubs.sum(writer => mailboxes.map(one => one.diary.counts[writer]).min() else 0)
  finished = world.logbook.cards.count(card => mailboxes.all(one => one.diary.has(card.id)))
  expect finished == 200 and world.logbook.cards.size == 200 + unfinished and unfinished > 0

  bag = copy world.post.bags[0]
  var spotlight = Spotlight(world)
  spotlight.point_at(world, :bag(bag.number))
  expect spotlight.subject?.card.id == CardId { writer: 3, number: 7 }
  expect Reading.begin(world.logbook, bag.card.id)?.chosen.id == world.logbook.cards.last()?.id

  world.toggle_pin()
  events = run_for(edit world, 5)
  expect events.any(event => event.what is :duplicate(card) and card.id == bag.card.id)
  expect not world.logbook.marks.any(mark => mark.id == bag.card.id)
}

test "with no card on the postcard it begins at the newest, and with no cards at all it can't" {
  expect Reading.begin(World.under_way().logbook, none)?.chosen.id
    == CardId { writer: 0, number: 8 }
  expect Reading.begin(Logbook(), none) is none
}
