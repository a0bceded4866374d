// The cards that circle a mailbox while they wait.
import math { pi, tau }
import shading { Vec2, direction, exp, modulo, vec2 }
import ../rules/card { Card, CardId, are_distinct, includes }

// Each ring takes this many cards, and the last takes any that are left.
const ring_sizes = [8, 12]
const inner_radius: F32 = 66
const ring_gap: F32 = 30

// The rings are seen from a slant, so they look flattened.
pub const flattening: F32 = 0.6

pub data Satellite { card: Card, angle: F32, radius: F32 = 0 }

// Its place, measured from the mailbox.
pub fn Satellite.offset(self) -> Vec2 { direction(@angle) * vec2(1, flattening) * @radius }

// `turns` has the angle that each ring has turned through.
pub type Orbit { pub readonly satellites: List<Satellite> = [], turns: [F32; 3] = [0; 3] }
  claim are_distinct(cards_of(@satellites))

pub spec fn cards_of(satellites: [Satellite]) -> [Card] {
  satellites.map(satellite => satellite.card)
}

pub fn Orbit.new() -> Orbit { Orbit {} }

// A new card spirals out from the mailbox.
pub fn Orbit.add(edit self, card: Card) {
  proved require not includes(cards_of(@satellites), card.id)
  claim identical(cards_of(@satellites), cards_of(old @satellites) + [card])

  slot = slot_of(@satellites.size, @satellites.size + 1)
  @satellites.push(Satellite { card, angle: @turns[slot.ring] + slot.angle - 2 })
}

pub fn Orbit.remove(edit self, id: CardId) -> Satellite? {
  claim (result is none) == not includes(cards_of(old @satellites), id)
  claim every card: Card {
    cards_of(@satellites).has(card) == (cards_of(old @satellites).has(card) and card.id != id)
  }

  @satellites.remove(try @satellites.find_where(satellite => satellite.card.id == id))
}

// With `keeps_shape`, the cards don't close up when one leaves, so a cascade runs round the ring.
pub fn Orbit.step(edit self, seconds: F32, keeps_shape: Bool) {
  claim identical(cards_of(@satellites), cards_of(old @satellites))

  for ring in 0..3 {
    @turns[ring] = modulo(@turns[ring] + speed_of(ring) * seconds, tau)
  }

  (count, ease) = (@satellites.size, 1 - exp(seconds * -4))
  for at, edit satellite in @satellites {
    slot = slot_of(at, count)
    satellite.angle += speed_of(slot.ring) * seconds
    if keeps_shape and satellite.radius > inner_radius * 0.9 { continue }
    lag = modulo(@turns[slot.ring] + slot.angle - satellite.angle + pi, tau) - pi
    satellite.angle += lag * ease
    satellite.radius += (inner_radius + ring_gap * F32(slot.ring) - satellite.radius) * ease
  }
}

// Outer rings turn more slowly, as planets do.
fn speed_of(ring: Int) -> F32 { 0.7 / (1 + F32(ring) * 0.7) }

data Slot { ring: Int, angle: F32 }

// The cards in each ring are spread evenly, with the oldest in front.
fn slot_of(at: Int, count: Int) -> Slot {
  var ring = 0, first = 0
  while ring < ring_sizes.size and at >= first + ring_sizes[ring] {
    first += ring_sizes[ring]
    ring += 1
  }

  sharing = min(count - first, ring_sizes.get(ring) else count)
  Slot { ring, angle: -tau * F32(at - first) / F32(sharing) }
}
