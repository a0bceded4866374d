// Long curved lines: the routes, and the threads from held cards.
import gpu
import graphics { RenderPass }
import shading { Rgb, Rgba, Vec2, abs, exp, fract, mix, smoothstep, vec2 }
import ../world/chart { Arc }
import ./light { Light }
import ./shapes { Paint, box }

const joints = 32
const half_width: F32 = 7

// A route's dashes shrink to dots as `slowness` goes from 0.0 to 1.0.
pub type Stroke = route | thread
pub data Ribbon { arc: Arc, stroke: Stroke, color: Rgb, slowness: F32 = 0 }

pub fn draw(edit pass: RenderPass, list: [Ribbon], light: Light) {
  (ribbons, camera) = (gpu.Buffer.of(list), pass.camera)
  pass.draw(
    :triangle_strip,
    joints * 2,
    list.size,
    :premultiplied,
    (corner, index) => {
      arc = (try ribbons.items().get(index)).arc
      (along, across) = (F32(corner / 2) / F32(joints - 1), (F32(corner % 2) * 2 - 1) * half_width)
      place = arc.at(along) + arc.heading(along).perpendicular() * across
      (camera.project(place), vec2(along, across))
    },
    (_, on_ribbon, index) => (try ribbons.items().get(index)).color_at(
      on_ribbon.x, on_ribbon.y, light,
    ),
  )
}

// `along` runs from 0.0 to 1.0, and `across` is the distance from the line.
fn Ribbon.color_at(self, along: F32, across: F32, light: Light) -> Rgba {
  var paint = Paint { pixel_size: light.pixel_size }
  length = (@arc.to - @arc.from).length() + @arc.bow.length()
  halo = smoothstep(half_width, 0, abs(across)).powi(3)
  match @stroke {
    :route => {
      (spacing, dash) = (mix(17, 8, @slowness), mix(5.5, 1.2, @slowness))
      in_dash = vec2((fract(along * length / spacing) - 0.5) * spacing, across)
      offshore = smoothstep(0.03, 0.15, min(along, 1 - along))
      paint.fill(
        box(in_dash, vec2(dash, mix(0.75, 1.2, @slowness)), 0.75),
        @color,
        opacity: 0.7 * offshore,
      )
      paint.shine(@color * (halo * 0.025 * offshore))
    }
    :thread => {
      // Beads of light run down the thread toward the card that's waiting.
      bead = exp(fract(along * length / 110 + light.time * 0.8) * -9)
      paint.shine(@color * (halo * (0.04 + bead * 0.3)))
      paint.fill(abs(across) - 0.4 - bead * 0.6, @color * (1 + bead * 1.6))
    }
  }

  paint.color
}
