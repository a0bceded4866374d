import ../rules/card { CardId }
import ../rules/clubs { all_clubs }
import ../rules/logbook { Office, Turns }
import ../rules/routes { Pair }
import ../world/world { World, run_for }

test "marks keep their order and never share a place, and each arrow runs forward" (turns: Turns) {
  set_time_limit(4m)
  var office = Office {}
  for turn in turns { office.play(turn) }
  timeline = Timeline(office.logbook.marks)
  expect timeline.spots.map(spot => spot.mark) == office.story
  columns = timeline.spots.map(spot => spot.column)
  expect columns == columns.sorted() and columns.all(column => column < timeline.width)
  for club in all_clubs {
    expect Set.of(timeline.line(club).map(spot => spot.column)).size == timeline.line(club).size
  }

  for card in office.logbook.cards {
    trips = timeline.trips(card)
    expect trips.map(trip => trip.club)
      == others(card.id.writer).filter(club => office.post.mailboxes[club].has_received(card.id))
    for trip in trips {
      expect trip.written < trip.landed <= (trip.opened else timeline.width)
      expect (trip.opened is none) == office.waiting[trip.club].has(card.id)
    }
  }
}

test "a long wait takes no room" {
  var world = World.under_way()
  world.toggle_pin()
  _ = run_for(edit world, 70)
  width = Timeline(world.logbook.marks).width
  _ = run_for(edit world, 300)
  expect Timeline(world.logbook.marks).width == width
}

test "an arrow goes to the spare copy that lands first, and the other is thrown away later" {
  var world = World.under_way()
  world.toggle_pin()
  world.open_route(Pair { low: 1, high: 3 })
  _ = run_for(edit world, 15)
  world.toggle_pin()
  _ = run_for(edit world, 5)

  delft_7 = world.logbook.card(CardId { writer: 3, number: 7 }) else panic("it's kept")
  timeline = Timeline(world.logbook.marks)
  spots = timeline.line(1).filter(spot => spot.mark.id == delft_7.id)
  expect spots.map(spot => spot.mark.act) == [:opened(delft_7.id), :thrown_away]
  trip = timeline.trips(delft_7)[1]
  expect (trip.club, trip.landed, trip.opened) == (1, spots[0].column, some(spots[0].column))
}
