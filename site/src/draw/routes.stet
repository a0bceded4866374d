// The routes, each with a buoy at its middle to stretch it by, and the one that's being drawn.
import gpu
import graphics { RenderPass }
import shading { Quad, Rgb, Vec2, abs, rgb, saturate }
import ../rules/routes { Route, shortest_delay }
import ../world/hand { Hand, Sketch }
import ../world/world { World }
import ./light { Light, ink, paper }
import ./ribbons { Ribbon }
import ./shapes { Paint, circle }

const opening_color = rgb(1.6, 1.2, 0.45)
const closing_color = rgb(1.8, 0.12, 0.08)

data Buoy { at: Vec2, color: Rgb, radius: F32 }

pub fn draw(edit pass: RenderPass, world: World, hand: Hand, light: Light) {
  var lines = List<Ribbon>(), buoys = List<Buoy>()
  (target, sketch) = (hand.target(world), hand.sketch(world))
  for route in world.network.routes {
    line = Ribbon {
      arc: world.chart.arc(route),
      stroke: :route,
      color: color_of(route),
      slowness: slowness(route),
    }

    if route.is_open {
      is_marked = target == :route(route.ends)
      is_doomed = sketch?.ends == route.ends
      color = if is_doomed {
        closing_color
      } else if is_marked {
        line.color * 2.6
      } else {
        line.color
      }

      lines.push(Ribbon { ..line, color })
      buoys.push(Buoy { at: line.arc.at(0.5), color, radius: if is_marked { 9.5 } else { 6.5 } })
    } else if world.post.bags.any(bag => world.route_of(bag).ends == route.ends) {
      lines.push(Ribbon { ..line, color: line.color * 0.15 })
    }
  }

  if sketch is some(drawn) { lines.push(line_of(drawn, world)) }
  ribbons.draw(edit pass, lines, light)
  draw_buoys(edit pass, buoys, light)
}

fn slowness(route: Route) -> F32 { saturate((route.delay() - shortest_delay) / 8) }

// Quick routes are a cool color, and slow ones a warm one.
fn color_of(route: Route) -> Rgb {
  rgb(0.25, 0.5, 0.62).mix(rgb(0.72, 0.42, 0.18), slowness(route))
}

// Its color says what letting go would do.
fn line_of(sketch: Sketch, world: World) -> Ribbon {
  color = match sketch.ends {
    none => paper
    some(ends) => if world.network.is_open(ends) { closing_color } else { opening_color }
  }

  Ribbon { arc: sketch.arc, stroke: :thread, color }
}

fn draw_buoys(edit pass: RenderPass, buoys: [Buoy], light: Light) {
  pass.draw_quads(
    gpu.Buffer.of(buoys),
    :premultiplied,
    buoy => Quad.square(buoy.at, 14),
    (pixel, buoy) => {
      var paint = Paint { pixel_size: light.pixel_size }
      at = pixel.position_2d() - buoy.at
      paint.fill(circle(at, buoy.radius + 1.5), ink)
      paint.fill(min(abs(circle(at, buoy.radius)) - 0.8, circle(at, 2.6)), buoy.color * 1.3)
      paint.color
    },
  )
}
