// The routes, each with a buoy at its middle to stretch it by.
import gpu
import graphics { RenderPass }
import shading { Quad, Rgb, Vec2, abs, rgb, saturate }
import ../rules/routes { Route, shortest_delay }
import ../world/world { World }
import ./light { Light, ink }
import ./ribbons { Ribbon }
import ./shapes { Paint, circle }

data Buoy { at: Vec2, color: Rgb }

pub fn draw(edit pass: RenderPass, world: World, light: Light) {
  var lines = List<Ribbon>(), buoys = List<Buoy>()
  for route in world.network.routes {
    (arc, color) = (world.chart.arc(route), color_of(route))
    if route.is_open {
      lines.push(Ribbon { arc, stroke: :route, color, slowness: slowness(route) })
      buoys.push(Buoy { at: arc.at(0.5), color })
    }
  }

  ribbons.draw(edit pass, lines, light)
  pass.draw_quads(
    gpu.Buffer.of(buoys),
    :premultiplied,
    buoy => Quad.square(buoy.at, 12),
    (pixel, buoy) => {
      var paint = Paint { pixel_size: light.pixel_size }
      at = pixel.position_2d() - buoy.at
      paint.fill(circle(at, 8), ink)
      paint.fill(min(abs(circle(at, 6.5)) - 0.8, circle(at, 2.6)), buoy.color * 1.3)
      paint.color
    },
  )
}

fn slowness(route: Route) -> F32 { saturate((route.delay() - shortest_delay) / 8) }

// Quick routes are a cool color, and slow ones a warm one.
fn color_of(route: Route) -> Rgb {
  rgb(0.25, 0.5, 0.62).mix(rgb(0.72, 0.42, 0.18), slowness(route))
}
