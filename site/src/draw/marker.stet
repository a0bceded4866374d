// Four corners that frame the card in the spotlight. They're white on a dark edge, so that they
// show among cards, and they're never under two pixels thick.
import gpu
import graphics { RenderPass }
import shading { Quad, Vec2, sin, smoothstep, vec2, white }
import ./light { Light, ink }
import ./shapes { Paint, box, line }

const half_size = vec2(22, 18)

pub fn draw(edit pass: RenderPass, place: Vec2, light: Light) {
  pass.draw_quads(
    gpu.Buffer.of([place]),
    :premultiplied,
    center => Quad.square(center, 34),
    (pixel, center) => {
      var paint = Paint { pixel_size: light.pixel_size }
      at = (pixel.position_2d() - center).abs() - half_size - sin(light.time * 3)
      radius = max(1.6, light.pixel_size)
      corner =
        min(line(at, Vec2.zero(), vec2(-11, 0), radius), line(at, Vec2.zero(), vec2(0, -9), radius))
      paint.fill(corner - radius, ink, opacity: 0.9)
      paint.fill(corner, white * 1.3)
      paint.color
    },
  )
}

// How brightly another card is lit, this far from the frame's middle. Those next to it are in
// shadow.
pub fn light_at(from_middle: Vec2) -> F32 {
  0.06 + 0.94 * smoothstep(6, 25, box(from_middle, half_size, 8)).powi(2)
}
