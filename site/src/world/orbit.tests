import ../rules/mailbox { Mailbox }

test "however many cards wait, they settle into rings with room between them" {
  var orbit = Orbit(), writer = Mailbox(0)
  for _ in 0..32 {
    orbit.add(writer.write(:greeting))
    for _ in 0..40 { orbit.step(0.05, false) }
    places = orbit.satellites.map(satellite => satellite.offset())
    for at, place in places {
      expect 38 < place.length() < 127
      for other in places[..at] { expect (place - other).length() > 15 }
    }
  }
}

test "a waiting card keeps circling" {
  var orbit = Orbit(), writer = Mailbox(0)
  orbit.add(writer.write(:greeting))
  for _ in 0..40 { orbit.step(0.05, false) }
  before = orbit.satellites[0].offset()

  // Half a turn takes about four and a half seconds.
  for _ in 0..90 { orbit.step(0.05, false) }
  expect (orbit.satellites[0].offset() + before).length() < 2
}

// The boards begin 50 below the mailbox and reach 68 to each side, and a card is some 30 by 20.
test "however many cards come and go, none lies on the club's boards" {
  var orbit = Orbit(), writer = Mailbox(0)
  for frame in 0..4000 {
    if frame < 2000 and frame % 20 == 0 { orbit.add(writer.write(:greeting)) }
    if frame >= 2500 and frame % 15 == 0 { _ = orbit.remove(orbit.satellites[0].card.id) }
    orbit.step(0.05, frame / 100 % 3 == 0)
    for place in orbit.satellites.map(satellite => satellite.offset()) {
      expect place.y < 40 or place.x.abs() > 86
    }
  }
}

test "a card in the outer ring goes from one side of the mailbox to the other, without a jump" {
  var orbit = Orbit(), writer = Mailbox(0), places = List<Vec2>()
  for _ in 0..9 { orbit.add(writer.write(:greeting)) }
  for frame in 0..1500 {
    orbit.step(1.0 / 60, false)
    if frame >= 120 { places.push(orbit.satellites[8].offset()) }
  }

  expect places.any(place => place.x < -100) and places.any(place => place.x > 100)
  for at in 1..places.size { expect (places[at] - places[at - 1]).length() < 1.5 }
}
