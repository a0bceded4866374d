// The cards that circle a mailbox while they wait.
import math { pi, tau }
import shading { Vec2, direction, exp, modulo, saturate, vec2 }
import ../rules/card { Card, CardId, are_distinct, includes }

// The inner ring takes this many cards, and the outer one takes any that are left.
const inner_size = 8
const inner_radius: F32 = 66
const ring_gap: F32 = 30

// How far round from the top the outer ring reaches on each side, before it doubles back.
const outer_reach: F32 = 2.25

// Radians a second. The outer ring turns more slowly, as planets do.
const speeds: [F32; 2] = [0.7, 0.28]

// The rings are seen from a slant, so they look flattened.
pub const flattening: F32 = 0.6

// However many cards there are, their middles keep between these corners.
pub const top_left = vec2(-1, -flattening) * (inner_radius + ring_gap * 2)
pub const bottom_right = top_left * vec2(-1, outer_reach.cos())

pub data Satellite { card: Card, angle: F32, radius: F32 = 0 }

// Its place, measured from the mailbox.
pub fn Satellite.offset(self) -> Vec2 {
  inner = direction(@angle) * vec2(1, flattening) * min(@radius, inner_radius)
  inner.mix(on_outer_ring(@angle), saturate((@radius - inner_radius) / ring_gap))
}

// A card nears its ring ever more slowly, so this allows it to be a little short.
pub fn Satellite.has_spiraled_out(self) -> Bool { @radius > inner_radius - 4 }

// The club's boards are just below the inner ring. So the outer one is a horseshoe, whose cards go
// over the top by its outside lane and come back by its inside one.
fn on_outer_ring(angle: F32) -> Vec2 {
  from_top = (angle.sin() * 0.995).asin() / (pi / 2) * outer_reach
  lane = (angle.cos() * 6).clamp(-1, 1)
  direction(from_top - pi / 2) * vec2(1, flattening) * (inner_radius + ring_gap * (1.5 + lane / 2))
}

// `turns` has the angle that each ring has turned through.
pub type Orbit { pub readonly satellites: List<Satellite> = [], turns: [F32; 2] = [0; 2] }
  claim are_distinct(cards_of(@satellites))

pub spec fn cards_of(satellites: [Satellite]) -> [Card] {
  satellites.map(satellite => satellite.card)
}

pub fn Orbit.new() -> Orbit { Orbit {} }

// A new card spirals out from the mailbox.
pub fn Orbit.add(edit self, card: Card) {
  proved require not includes(cards_of(@satellites), card.id)
  claim identical(cards_of(@satellites), cards_of(old @satellites) + [card])

  slot = slot_of(@satellites.size, @satellites.size + 1)
  @satellites.push(Satellite { card, angle: @turns[slot.ring] + slot.angle - 2 })
}

pub fn Orbit.remove(edit self, id: CardId) -> Satellite? {
  claim (result is none) == not includes(cards_of(old @satellites), id)
  claim every card: Card {
    cards_of(@satellites).has(card) == (cards_of(old @satellites).has(card) and card.id != id)
  }

  @satellites.remove(try @satellites.find_where(satellite => satellite.card.id == id))
}

// With `keeps_shape`, the cards don't close up when one leaves, so a cascade runs round the ring.
pub fn Orbit.step(edit self, seconds: F32, keeps_shape: Bool) {
  claim identical(cards_of(@satellites), cards_of(old @satellites))

  for ring in 0..2 {
    @turns[ring] = modulo(@turns[ring] + speeds[ring] * seconds, tau)
  }

  (count, ease) = (@satellites.size, 1 - exp(seconds * -4))
  for at, edit satellite in @satellites {
    slot = slot_of(at, count)
    satellite.angle += speeds[slot.ring] * seconds
    if keeps_shape and satellite.radius > inner_radius * 0.9 { continue }
    lag = modulo(@turns[slot.ring] + slot.angle - satellite.angle + pi, tau) - pi
    satellite.angle += lag * ease
    satellite.radius += (inner_radius + ring_gap * F32(slot.ring) - satellite.radius) * ease
  }
}

data Slot { ring: Int, angle: F32 }

// The cards in each ring are spread evenly, with the oldest in front.
fn slot_of(at: Int, count: Int) -> Slot {
  (ring, first, sharing) = if at < inner_size {
    (0, 0, min(count, inner_size))
  } else {
    (1, inner_size, count - inner_size)
  }

  Slot { ring, angle: -tau * F32(at - first) / F32(sharing) }
}
