// What stands on each island: the club's house, some trees, and its mailbox.
import gpu
import graphics { RenderPass }
import shading { Quad, Rgb, Vec2, abs, exp, random, rgb, sin, smoothstep, vec2 }
import ../livery
import ../world/world { World }
import ./light { Light, ink, lamplight, paper }
import ./shapes { Paint, box, circle, ellipse, gable, line }

// `luck` makes each village a little different, and `side` is 1 or -1 to mirror it.
data Village { at: Vec2, color: Rgb, luck: F32, side: F32, is_holding: Bool }

pub fn draw(edit pass: RenderPass, world: World, light: Light) {
  villages = world.clubhouses.map(clubhouse => Village {
    at: world.chart.mailbox(clubhouse.club),
    color: livery.color(clubhouse.club),
    luck: random(clubhouse.club + 3),
    side: if clubhouse.club % 2 == 0 { 1 } else { -1 },
    is_holding: not world.post.mailboxes[clubhouse.club].held.is_empty(),
  })

  pass.draw_quads(
    gpu.Buffer.of(villages),
    :premultiplied,
    village => Quad.rectangle(village.at, vec2(170, 120), 0),
    (pixel, village) => {
      var paint = Paint { pixel_size: light.pixel_size }
      at = pixel.position_2d() - village.at
      mirrored = at * vec2(village.side, 1)
      paint.shine(
        lamplight * (exp(((at - vec2(0, 14)) / vec2(34, 17)).length_squared() * -1) * 0.1)
      )
      paint_house(edit paint, mirrored - vec2(-34, -4), village, light)
      paint_tree(edit paint, mirrored - vec2(27, -12), 22 + village.luck * 10, light)
      paint_tree(edit paint, mirrored - vec2(42, -3), 32 - village.luck * 10, light)
      paint_tree(edit paint, mirrored - vec2(52, 12), 17 + village.luck * 4, light)
      paint_mailbox(edit paint, at, village, light)
      paint.color
    },
  )
}

// `at` is measured from the middle of the front wall's foot.
fn paint_house(edit paint: Paint, at: Vec2, village: Village, light: Light) {
  height = 14 + village.luck * 5
  paint.fill(ellipse(at - vec2(2, 0), vec2(21, 5)), ink, opacity: 0.45)
  paint.fill(box(at - vec2(-8, -height - 9), vec2(2, 6), 0.5), rgb(0.3, 0.14, 0.1) * light.sky)
  paint.fill(box(at + vec2(0, height / 2), vec2(15, height / 2), 0.5), paper * light.sky * 0.75)
  roof = village.color * (light.sky + 0.2) * (0.33 + 0.1 * smoothstep(-0.5, 0.5, at.x))
  paint.fill(gable(at + vec2(0, height + 15), 19.5, 16), roof)
  paint.fill(box(at - vec2(0, -4.5), vec2(2.6, 4.5), 1), ink)

  window = box(vec2(abs(at.x) - 9, at.y + height * 0.52), vec2(2.6, 3), 0.5)
  paint.fill(min(window, circle(at + vec2(0, height + 4), 2)), lamplight * 1.5)
  paint.shine(lamplight * (exp(max(window, 0) * -0.35) * 0.25 * light.night))
}

// `at` is measured from the foot of the trunk.
fn paint_tree(edit paint: Paint, at: Vec2, height: F32, light: Light) {
  swayed = at + vec2(sin(light.time * 0.9 + height) * at.y * 0.035, 0)
  needles = rgb(0.012, 0.07, 0.06).mix(rgb(0.04, 0.2, 0.13), smoothstep(-0.6, 0.6, swayed.x))
  upper = gable(swayed + vec2(0, height), height * 0.24, height * 0.5)
  lower = gable(swayed + vec2(0, height * 0.78), height * 0.33, height * 0.66)
  paint.fill(ellipse(at, vec2(height * 0.33, 3)), ink, opacity: 0.45)
  paint.fill(box(at + vec2(0, 2), vec2(1.2, 2.5), 0), rgb(0.1, 0.05, 0.03) * light.sky)
  paint.fill(min(upper, lower), needles * light.sky)
}

// A pillar box, whose flag is up while it holds anything back.
fn paint_mailbox(edit paint: Paint, at: Vec2, village: Village, light: Light) {
  enamel = village.color * (0.3 + 0.55 * exp(((at.x - 3) / 8).powi(2) * -1))
  paint.fill(ellipse(at - vec2(0, 20), vec2(17, 5)), ink, opacity: 0.55)

  tip = if village.is_holding { vec2(14, -27) } else { vec2(14, 7) }
  flutter = sin(at.x * 0.5 - light.time * 6) * 0.8
  paint.fill(line(at, vec2(11, -4), tip, 0.8), paper * 0.6)
  if village.is_holding {
    paint.fill(box(at - tip - vec2(5, 3 + flutter), vec2(5, 3.2), 0.5), rgb(1, 0.1, 0.05))
  }

  dome = max(ellipse(at + vec2(0, 16), vec2(11.5, 8)), at.y + 15)
  paint.fill(min(box(at - vec2(0, 2), vec2(10.5, 18), 1), dome), enamel)
  paint.fill(box(at + vec2(0, 12.6), vec2(10.5, 1), 0), ink, opacity: 0.5)
  paint.fill(box(at + vec2(0, 15), vec2(13, 1.8), 1.5), enamel * 1.15)
  paint.fill(box(at - vec2(0, 18.5), vec2(12, 3), 1), ink * 2)
  paint.fill(box(at + vec2(0, 7), vec2(6.5, 1.6), 1.2), ink)
  paint.fill(box(at - vec2(0, 1.5), vec2(4.5, 3.2), 0.6), paper * 0.9)
}
