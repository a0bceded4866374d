// The squall: a cloud with lightning in it, and rain that falls on a dark patch of sea.
import gpu
import graphics { RenderPass }
import shading { Quad, Vec2, abs, exp, floor, fract, noise, rgb, sin, smoothstep, vec2 }
import ../world/squall { cloud_height, radius }
import ./light { Light, ink }
import ./shapes { Paint, circle, ellipse }

// Each puff has a place and a radius, and later ones are in front.
const puffs: [(Vec2, F32); 9] = [
  (vec2(22, -22), 25),
  (vec2(-14, -26), 29),
  (vec2(48, -5), 21),
  (vec2(-46, -7), 22),
  (vec2(-68, 6), 14),
  (vec2(69, 7), 13),
  (vec2(28, 4), 22),
  (vec2(-30, 6), 20),
  (vec2(-1, 3), 24),
]

pub fn draw(edit pass: RenderPass, place: Vec2, is_marked: Bool, light: Light) {
  pass.draw_quads(
    gpu.Buffer.of([place]),
    :premultiplied,
    center => Quad.square(center, radius * 1.6),
    (pixel, center) => {
      var paint = Paint { pixel_size: light.pixel_size }
      at = pixel.position_2d() - center
      paint_rain(edit paint, at, light)
      paint_cloud(edit paint, at + vec2(0, cloud_height), if is_marked { 1.5 } else { 1 }, light)
      paint.color
    },
  )
}

fn paint_rain(edit paint: Paint, at: Vec2, light: Light) {
  paint.fill(
    -9,
    ink * 0.2,
    opacity: smoothstep(radius * 1.15, radius * 0.5, (at * vec2(1, 1.25) - vec2(0, 20)).length())
      * 0.6,
  )

  // Each slanting column of the sheet has its own run of drops.
  across = (at.x + at.y * 0.18) / 5.5
  luck = noise(vec2(floor(across) * 7.3, 3))
  drop = fract(at.y / 46 - light.time * (2.2 + luck) + luck * 31)
  sheet = smoothstep(72, 55, abs(across * 5.5 + 6)) * smoothstep(-52, -44, at.y)
    * smoothstep(62, 25, at.y + luck * 20 - 10)
  paint.fill(
    abs(fract(across) - 0.5) * 5.5 - 0.4,
    rgb(0.4, 0.55, 0.8),
    opacity: smoothstep(0.55, 1, drop) * sheet * 0.7,
  )

  for k in 0..5 {
    age = fract(light.time * 0.9 + F32(k) * 0.37)
    splash = ellipse(
      at - vec2(F32(k) * 24 - 58, 46 + sin(F32(k) * 2.2) * 11),
      vec2(2.4, 1) * (1 + age * 4),
    )
    paint.fill(abs(splash) - 0.35, rgb(0.3, 0.45, 0.7), opacity: (1 - age) * 0.5)
  }
}

// The lightning is a slow glow and not a flicker, since flashing is unkind to some people.
fn paint_cloud(edit paint: Paint, at: Vec2, brightness: F32, light: Light) {
  lightning = smoothstep(0.9, 1, sin(light.time * 1.1))
    * exp((at - vec2(sin(light.time * 0.2) * 35, 6)).length() / -22)
  for (center, size) in puffs {
    swell = sin(light.time * 0.7 + center.x) * 1.5
    from_center = at - center
    edge = max(circle(from_center, size + swell), at.y - 19)
    lit = smoothstep(size * 0.7, -size, from_center.y - from_center.x * 0.3)
    vapor = rgb(0.03, 0.035, 0.075)
      .mix((light.sky * 0.1 + light.horizon * 0.03 + rgb(0.07, 0.1, 0.17)), lit * lit)
    paint.fill(edge, vapor * brightness + rgb(1.5, 1.3, 2.2) * (lightning * (1 - lit)))
  }
}
