// The mailbags, each in its writer's color and with its card's number. A pigeon carries one on a
// quick route, an airship on a slower one, and a balloon on the slowest.
import gpu
import graphics { RenderPass }
import shading { Quad, Rgb, Vec2, abs, direction, exp, fract, rgb, sin, smoothstep, vec2 }
import ../livery
import ../rules/bag { Bag }
import ../world/chart { Arc }
import ../world/targets { Target }
import ../world/world { World }
import ./light { Light, ink, lamplight, paper }
import ./numerals { Numeral }
import ./ribbons { Ribbon }
import ./shapes { Paint, box, circle, ellipse, gable, line }

type Carrier = pigeon | airship | balloon

table carrier_for(whole_seconds: Int) -> Carrier {
  0..=3 => :pigeon
  4..=8 => :airship
  else  => :balloon
}

// `facing` is 1 to the right and -1 to the left.
data Sprite {
  at: Vec2,
  scale: F32,
  facing: F32,
  phase: F32,
  color: Rgb,
  numeral: Numeral,
  carrier: Carrier,
  is_marked: Bool,
  is_stopped: Bool,
}

pub fn draw(edit pass: RenderPass, world: World, target: Target, light: Light) {
  draw_tethers(edit pass, world, light)
  pass.draw_quads(
    gpu.Buffer.of(sprites_of(world, target).sorted_by(sprite => sprite.at.y)),
    :premultiplied,
    sprite => Quad.rectangle(sprite.at - vec2(0, 8), vec2(96, 108), 0),
    (pixel, sprite) => {
      var paint = Paint { pixel_size: light.pixel_size / sprite.scale }
      at = (pixel.position_2d() - sprite.at) / sprite.scale
      paint.fill(ellipse(at - vec2(0, 27), vec2(11, 3)), ink * 0.1, opacity: 0.35)
      if sprite.is_marked { paint_mark(edit paint, at + vec2(0, 13), sprite, light) }
      mirrored = at * vec2(sprite.facing, 1)
      match sprite.carrier {
        :pigeon => paint_pigeon(edit paint, mirrored + vec2(0, 19), sprite, light)
        :airship => paint_airship(edit paint, mirrored + vec2(0, 25), sprite, light)
        :balloon => paint_balloon(edit paint, at + vec2(0, 31), sprite, light)
      }

      paint_sack(edit paint, at, sprite, light)
      paint.color
    },
  )
}

// A bag that's been lifted off its route is tied to the place that it will go on from.
fn draw_tethers(edit pass: RenderPass, world: World, light: Light) {
  lifted = world.post.bags.filter(bag => world.holds.lift_of(bag.number).length() > 5)
  tethers = lifted.map(bag => Ribbon {
    arc: Arc { from: world.place_on_route(bag), to: world.place_of(bag), bow: Vec2.zero() },
    stroke: :route,
    color: paper,
    slowness: 1,
  })

  ribbons.draw(edit pass, tethers, light)
}

fn sprites_of(world: World, target: Target) -> List<Sprite> {
  // Every bag is in the picture, at the place where its threads end.
  claim result.size == world.post.bags.size
  claim every k, bag in world.post.bags { identical(result[k].at, world.place_of(bag)) }

  world.post.bags.map(bag => sprite_of(bag, world, target))
}

// A bag grows as it leaves one mailbox, and shrinks into the next.
fn sprite_of(bag: Bag, world: World, target: Target) -> Sprite {
  (leg, is_stopped) = (world.leg_of(bag), world.holds.stops(bag.number))
  Sprite {
    at: world.place_of(bag),
    scale: if is_stopped {
      1.25
    } else {
      0.3 + 0.8 * smoothstep(0, 0.12, min(bag.progress, 1 - bag.progress))
    },
    facing: if leg.to.x < leg.from.x { -1 } else { 1 },
    phase: F32(bag.number % 100) * 2.4,
    color: livery.color(bag.card.id.writer),
    numeral: Numeral(bag.card.id.number),
    carrier: carrier_for(world.route_of(bag).delay().to_int_clamped(0, 99)),
    is_marked: is_stopped or target == :bag(bag.number),
    is_stopped,
  }
}

// A faint ring shows which bag a press would take, and a bright one that a bag is being held up.
fn paint_mark(edit paint: Paint, at: Vec2, sprite: Sprite, light: Light) {
  ring = circle(at, 33)
  if not sprite.is_stopped { return paint.fill(abs(ring) - 0.5, paper, opacity: 0.6) }
  paint.fill(ring, ink, opacity: 0.55)
  paint.fill(abs(ring) - 1.1, sprite.color * (1.7 + 0.4 * sin(light.time * 4)))
}

// The sack swings from its neck, where the corner of a postcard sticks out.
fn paint_sack(edit paint: Paint, hanging: Vec2, sprite: Sprite, light: Light) {
  neck = vec2(0, -9)
  at = (hanging - neck).rotate(direction(sin(light.time * 2.2 + sprite.phase) * 0.1)) + neck
  body = min(box(at - vec2(0, 1.5), vec2(9.5 + at.y * 0.16, 8), 6), gable(at + vec2(0, 12), 8, 9))
  paint.fill(box((at + vec2(-3, 10)).rotate(direction(-0.5)), vec2(4, 3.5), 0.4), paper)
  paint.fill(body - 1, ink, opacity: 0.8)
  paint.fill(body, sprite.color * (0.9 - 0.4 * smoothstep(-3, 12, at.y - at.x * 0.5)))
  paint.fill(line(at, vec2(-2.8, -8.2), vec2(2.8, -8.2), 0.9), ink)
  paint.fill(sprite.numeral.distance(at - vec2(0, 1.6), 7.5), ink)
}

fn paint_pigeon(edit paint: Paint, at: Vec2, sprite: Sprite, light: Light) {
  beat = sin(light.time * 15 + sprite.phase)
  feathers = rgb(0.75, 0.8, 0.9)
  paint.fill(line(at, vec2(0, 2), vec2(0, 9), 0.4), paper * 0.6)
  paint.fill(wing(at - vec2(2, -1), vec2(1, -5 - beat * 9)), feathers * 0.4)
  tail = gable(vec2(at.y, -at.x - 3), 3, 12)
  paint.fill(
    min(min(ellipse(at, vec2(8.5, 3.6)), circle(at - vec2(8, -2.4), 2.7)), tail),
    feathers * 0.75,
  )
  paint.fill(line(at, vec2(10.6, -2.2), vec2(12.4, -1.7), 0.6), lamplight)
  paint.fill(wing(at - vec2(0.5, -0.5), vec2(-6, -4 - beat * 11)), feathers)
}

// A wing tapers from the shoulder, at the origin, to its tip.
fn wing(at: Vec2, tip: Vec2) -> F32 {
  line(
    at,
    Vec2.zero(),
    tip,
    3.6 - 3.1 * shading.saturate(at.dot(tip) / max(tip.length_squared(), 1)),
  )
}

fn paint_airship(edit paint: Paint, at: Vec2, sprite: Sprite, light: Light) {
  hull = ellipse(at, vec2(19, 7.5))
  paint.fill(line(vec2(abs(at.x), at.y), vec2(7, 6), vec2(0, 16), 0.35), paper * 0.6)
  paint.fill(line(vec2(at.x, abs(at.y)), vec2(-13, 2), vec2(-19, 6), 2), sprite.color * 0.5)
  paint.fill(hull, rgb(0.6, 0.62, 0.7) * (0.85 - 0.6 * smoothstep(-5, 8, at.y)))
  paint.fill(max(hull, abs(at.y - 0.5) - 1.1), sprite.color * 0.7)
  paint.fill(box(at - vec2(1, 8.3), vec2(4.5, 1.5), 1.2), lamplight * 1.2)
  paint.fill(line(at, vec2(-22, 0), vec2(-22, sin(light.time * 23) * 4), 0.5), paper * 0.7)
}

fn paint_balloon(edit paint: Paint, at: Vec2, sprite: Sprite, light: Light) {
  silk = min(circle(at, 11), max(gable(vec2(at.x, 17 - at.y), 8.6, 10.2), at.y - 13.5))
  half_width = max(121 - at.y * at.y * (if at.y > 0 { 0.6 } else { 1 }), 1).sqrt()
  gore = smoothstep(0.2, 0.3, abs(fract(at.x / half_width * 1.25 + 0.5) - 0.5))
  flame = 0.6 + 0.4 * sin(light.time * 1.7 + sprite.phase)
  lit = 0.4 + flame * 0.6 * exp((at - vec2(0, 9)).length() * -0.11)
  paint.fill(line(vec2(abs(at.x), at.y), vec2(3, 13), vec2(1, 22), 0.35), paper * 0.6)
  paint.fill(silk, sprite.color.mix(paper, gore) * lit)
  paint.shine(lamplight * (exp((at - vec2(0, 15)).length() * -0.55) * flame * 2.5))
}
