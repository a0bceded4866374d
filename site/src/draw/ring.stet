// A ring in the card's color, round the club that letting go of a bag would deliver it to.
import gpu
import graphics { RenderPass }
import shading { Quad, abs, vec2 }
import ../livery
import ../world/chart { Chart }
import ../world/hand { Delivery }
import ./light { Light, ink }
import ./shapes { Paint, box, circle }

// It's wider than a fingertip, and clear of the club's name.
const radius: F32 = 80

// It lies over the cards, since a full orbit would hide it, and has a gap for the boards.
pub fn draw(edit pass: RenderPass, delivery: Delivery, chart: Chart, light: Light) {
  (color, boards) = (livery.color(delivery.bag.card.id.writer), chart.board(delivery.club, 1))
  pass.draw_quads(
    gpu.Buffer.of([chart.mailbox(delivery.club)]),
    :premultiplied,
    center => Quad.square(center, radius + 12),
    (pixel, center) => {
      var paint = Paint { pixel_size: light.pixel_size }
      away = abs(circle(pixel.position_2d() - center, radius))
      gap = box(pixel.position_2d() - boards, vec2(68, 19), 0)
      half_width = max(2.5, light.pixel_size * 1.5)
      paint.fill(max(away - half_width * 2, -gap), ink, opacity: 0.9)
      paint.fill(max(away - half_width, -gap), color * 1.2)
      paint.color
    },
  )
}
