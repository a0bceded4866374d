// Four corners that frame the card in the spotlight.
import gpu
import graphics { RenderPass }
import shading { Quad, Vec2, sin, vec2 }
import ./light { Light, paper }
import ./shapes { Paint, line }

pub fn draw(edit pass: RenderPass, place: Vec2, light: Light) {
  pass.draw_quads(
    gpu.Buffer.of([place]),
    :premultiplied,
    center => Quad.square(center, 28),
    (pixel, center) => {
      var paint = Paint { pixel_size: light.pixel_size }
      at = (pixel.position_2d() - center).abs() - vec2(22, 18) - sin(light.time * 3)
      paint.fill(
        min(line(at, Vec2.zero(), vec2(-6, 0), 0.9), line(at, Vec2.zero(), vec2(0, -6), 0.9)),
        paper * 1.2,
      )
      paint.color
    },
  )
}
