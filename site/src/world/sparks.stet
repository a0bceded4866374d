// The light that events give off. It's only for show, and nothing in the world depends on it.
import math { tau }
import random { Rng }
import shading { Rgb, Vec2, direction, exp, rgb, vec2 }
import ../livery
import ../rules/card { Card }
import ../rules/clubs { Club }
import ../rules/game { table_of }
import ./chart { Chart }
import ./events { Event, Opening }

// An opened card takes this long to fly to its place on the board.
pub const flight_seconds: F32 = 0.4

const gold = rgb(1, 0.68, 0.26)

// A `leaf` is a card that's opening, and a `reject` is a second copy that's being thrown away.
pub type Shape = streak | glow | ripple | leaf | reject

// A spark waits unseen while its `age` is negative.
pub data Spark {
  shape: Shape,
  at: Vec2,
  color: Rgb,
  size: F32,
  life: F32,
  velocity: Vec2 = Vec2.zero(),
  gravity: F32 = 0,
  drag: F32 = 0,
  age: F32 = 0,
}

pub type Sparks { pub readonly all: List<Spark> = [], rng: Rng = random.new(7) }

pub fn Sparks.new() -> Sparks { Sparks {} }

pub fn Sparks.step(edit self, seconds: F32) {
  for edit spark in @all {
    spark.age += seconds
    if spark.age < 0 { continue }
    pull = vec2(0, spark.gravity * seconds)
    spark.at += (spark.velocity + pull / 2) * seconds
    spark.velocity = (spark.velocity + pull) * exp(-spark.drag * seconds)
  }

  @all.retain(spark => spark.age < spark.life)
}

pub fn Sparks.show(edit self, event: Event, chart: Chart) {
  at = chart.mailbox(event.club)
  match event.what {
    :wrote(card) =>
      @all.push(Spark { shape: :glow, at, color: color_of(card) * 0.5, size: 44, life: 0.5 })
    :held(_) => return
    :straggler(card, freed) => @welcome(at, color_of(card), freed)
    :opened(opening) => @open(opening, event.club, chart)
    :duplicate(card) => @throw_away(at, color_of(card))
    :won => @celebrate(at, event.club)
  }
}

fn color_of(card: Card) -> Rgb { livery.color(card.id.writer) }

// The more cards a straggler frees, the more ripples it sends across the sea.
fn Sparks.welcome(edit self, at: Vec2, color: Rgb, freed: Int) {
  strength = F32(freed).sqrt()
  @all.push(Spark {
    shape: :glow,
    at,
    color: gold * (0.25 * strength),
    size: 70 + strength * 40,
    life: 0.9,
  })

  for k in 0..1 + freed / 3 {
    @all.push(Spark {
      shape: :ripple,
      at,
      color: color.mix(gold, F32(k % 2)) * (0.35 + strength * 0.18),
      size: 70 + strength * 75,
      life: 1 + strength * 0.4,
      age: F32(k) * -0.48,
    })
  }
}

// Each card of a cascade opens more brightly than the one before.
fn Sparks.open(edit self, opening: Opening, club: Club, chart: Chart) {
  (at, color) = (chart.mailbox(club) + opening.offset, color_of(opening.card))
  if opening.card.message is :move(move) {
    @throw(at, chart.cell(club, table_of(move.player), move.cell), color)
  }

  if opening.rank == 0 {
    @all.push(Spark {
      shape: :leaf,
      at,
      color,
      size: 9,
      life: 0.6,
      velocity: vec2(0, -110),
      drag: 2.5,
    })

    return
  }

  fervor = F32(min(opening.rank, 12)) / 12
  @all.push(Spark {
    shape: :glow,
    at,
    color: color.mix(gold, 0.5) * (1 + fervor),
    size: 50,
    life: 0.6,
  })

  @all.push(Spark {
    shape: :leaf,
    at,
    color,
    size: 17,
    life: 0.85,
    velocity: opening.offset * 1.1,
    drag: 2.5,
  })

  @burst(at, color, count: 16 + min(opening.rank, 12) * 3, speed: 190 + fervor * 280)
}

// The move flies in an arc, and lands on its cell just as its time is up.
fn Sparks.throw(edit self, from: Vec2, to: Vec2, color: Rgb) {
  gravity: F32 = 1100
  velocity = (to - from) / flight_seconds - vec2(0, gravity * flight_seconds / 2)
  @all.push(Spark {
    shape: :streak,
    at: from,
    color: color * 2,
    size: 2.6,
    life: flight_seconds,
    velocity,
    gravity,
  })
}

fn Sparks.throw_away(edit self, at: Vec2, color: Rgb) {
  velocity = vec2(if @rng.chance(0.5) { 75 } else { -75 }, -130)
  @all.push(Spark { shape: :reject, at, color, size: 13, life: 1.4, velocity, gravity: 220 })
}

fn Sparks.celebrate(edit self, at: Vec2, winner: Club) {
  for k in 0..5 {
    high = at + vec2(F32(@rng.between(-80, 80)), F32(@rng.between(-95, -50)))
    @burst(high, livery.color(winner), count: 40, speed: 120, delay: F32(k) * 0.35)
  }
}

fn Sparks.burst(edit self, at: Vec2, color: Rgb, count: Int, speed: F32, delay: F32 = 0) {
  for k in 0..count {
    (luck, more_luck) = @rng.float32_pair()
    @all.push(Spark {
      shape: :streak,
      at,
      color: (if k % 3 == 0 { gold } else { color }) * 2.6,
      size: 0.45 + more_luck * 0.7,
      life: 0.7 + more_luck * 1.1,
      velocity: direction((F32(k) + more_luck) / F32(count) * tau) * (speed * (0.3 + luck * 0.7)),
      gravity: 55,
      drag: 2.4,
      age: -delay,
    })
  }
}
