// How far the frame and the held cards reach on the chart. The page's own figures aren't used, so
// that a slip in them would show.
import shading { Vec2, vec2 }
import ../rules/mailbox { Mailbox }
import ../world/orbit { Orbit }

// A card's frame reaches this far from its middle, and is larger than the card.
pub const half_frame = vec2(26.2, 22.2)
pub const orbit_corners = farthest_places()

// The corners of the least box that has every card in it, as an orbit fills to 100 cards and
// drains.
fn farthest_places() -> (Vec2, Vec2) {
  var orbit = Orbit(), writer = Mailbox(0), low = Vec2.zero(), high = Vec2.zero()
  for frame in 0..800 {
    if frame < 400 and frame % 4 == 0 { orbit.add(writer.write(:greeting)) }
    if frame >= 500 and frame % 3 == 0 { _ = orbit.remove(orbit.satellites[0].card.id) }
    orbit.step(0.1, frame / 50 % 3 == 0)
    for place in orbit.satellites.map(satellite => satellite.offset()) {
      (low, high) = (low.min(place), high.max(place))
    }
  }

  (low, high)
}
