import ../rules/mailbox { Mailbox }

test "however many cards wait, they settle into rings with room between them" {
  var orbit = Orbit(), writer = Mailbox(0)
  for _ in 0..32 {
    orbit.add(writer.write(:greeting))
    for _ in 0..40 { orbit.step(0.05, false) }
    places = orbit.satellites.map(satellite => satellite.offset())
    for at, place in places {
      expect 38 < place.length() < 127
      for other in places[..at] { expect (place - other).length() > 15 }
    }
  }
}

test "a waiting card keeps circling" {
  var orbit = Orbit(), writer = Mailbox(0)
  orbit.add(writer.write(:greeting))
  for _ in 0..40 { orbit.step(0.05, false) }
  before = orbit.satellites[0].offset()

  // Half a turn takes about four and a half seconds.
  for _ in 0..90 { orbit.step(0.05, false) }
  expect (orbit.satellites[0].offset() + before).length() < 2
}
