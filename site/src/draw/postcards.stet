// The cards that orbit each mailbox, and their threads.
import gpu
import graphics { RenderPass }
import shading { Quad, Rgb, Vec2, abs, cos, direction, fract, sin, smoothstep, vec2 }
import ../livery
import ../rules/clubs { Club, all_clubs, club_count }
import ../world/orbit { Satellite }
import ../world/spotlight { Framed }
import ../world/targets { Target }
import ../world/threads
import ../world/world { World }
import ./light { Light, ink, lamplight, paper }
import ./marker
import ./numerals { Numeral }
import ./ribbons { Ribbon }
import ./shapes { Paint, box, circle }

const half_size = vec2(15, 10)

// `lacking` has the color of each club that the card counts more cards from than have been read
// here, and `lacks` says how many those are.
data Sprite {
  at: Vec2,
  scale: F32,
  tilt: F32,
  color: Rgb,
  numeral: Numeral,
  lacking: [Rgb; club_count],
  lacks: F32,
  is_framed: Bool,
}

// The card in the frame lies on top, and the others are shaded as they pass it.
pub fn draw(edit pass: RenderPass, world: World, framed: Framed?, light: Light) {
  sprites = world.clubhouses.flat_map(
    clubhouse => clubhouse.orbit.satellites.map(
      satellite => sprite_of(satellite, clubhouse.club, world, framed)
    )
  )

  (has_frame, frame_at) = (framed is not none, framed?.place else Vec2.zero())
  pass.draw_quads(
    gpu.Buffer.of(sprites.sorted_by(sprite => (sprite.is_framed, sprite.at.y))),
    :premultiplied,
    sprite => Quad.square(sprite.at, 30),
    (pixel, sprite) => {
      at = (pixel.position_2d() - sprite.at).rotate(direction(sprite.tilt)) / sprite.scale
      color = paint_card(at, sprite, light).color
      if sprite.is_framed or not has_frame { return color }
      (color.rgb() * marker.light_at(pixel.position_2d() - frame_at)).with_alpha(color.a)
    },
  )
}

fn sprite_of(satellite: Satellite, club: Club, world: World, framed: Framed?) -> Sprite {
  (card, read) = (satellite.card, world.post.mailboxes[club].diary.counts)
  behind = all_clubs.filter(writer => card.counts[writer] > read[writer])
  var lacking = [ink; club_count]
  for at, writer in behind { lacking[at] = livery.color(writer) }
  Sprite {
    at: world.chart.mailbox(club) + satellite.offset(),
    scale: (0.3 + 0.7 * smoothstep(0, 45, satellite.radius)) * (1 + sin(satellite.angle) * 0.1),
    tilt: cos(satellite.angle) * 0.2 + sin(satellite.angle * 3 + F32(card.id.number % 7)) * 0.07,
    color: livery.color(card.id.writer),
    numeral: Numeral(card.id.number),
    lacking,
    lacks: F32(behind.size),
    is_framed: framed?.target == Target.card(club, card.id),
  }
}

// A card has its number, a stamp in its writer's color, and a wax seal for each club that it's
// waiting on. Once it has no seals it glows, since it's about to open.
fn paint_card(at: Vec2, sprite: Sprite, light: Light) -> Paint {
  var paint = Paint { pixel_size: light.pixel_size / sprite.scale }
  outline = box(at, half_size, 1.5)
  glow: F32 = if sprite.lacks == 0 { 1 } else { 0 }
  paint.fill(box(at - vec2(0.6, 1.2), half_size + 0.8, 2.5), ink, opacity: 0.6)
  paint.shine(lamplight * (smoothstep(10, 0, outline).powi(3) * glow * 0.35))
  paint.fill(outline, paper * (0.95 + glow * 0.25))

  stripes = (abs(fract((at.x + at.y) / 6) - 0.5) - 0.27) * 4
  paint.fill(max(abs(outline + 0.9) - 0.9, stripes), sprite.color * 0.55)
  paint.fill(box(at - vec2(8.4, -2.4), vec2(3.9, 4.8), 0.5), sprite.color * 0.75)
  paint.fill(sprite.numeral.distance(at - vec2(-4.6, -1.6), 8), ink)

  for seal, color in sprite.lacking {
    wax = circle(at - vec2((F32(seal) - (sprite.lacks - 1) / 2) * 5.6, 9), 2.5)
    if F32(seal) < sprite.lacks {
      paint.fill(wax - 0.9, ink)
      paint.fill(wax, color * 1.2)
    }
  }

  paint
}

// The more threads a club has, the fainter each one is, so that a thick bundle doesn't dazzle.
pub fn draw_threads(edit pass: RenderPass, world: World, light: Light) {
  var lines = List<Ribbon>()
  for club in all_clubs {
    bundle = threads.at_club(world, club)
    strength = 1 / (1 + F32(bundle.size) / 5).sqrt()
    for thread in bundle {
      color = livery.color(thread.missing.writer) * strength
      lines.push(Ribbon { arc: thread.arc, stroke: :thread, color })
    }
  }

  ribbons.draw(edit pass, lines, light)
}
