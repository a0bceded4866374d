// Draws one frame, from the sea upward.
import browser
import graphics { Frame }
import shading { black }
import ../world/world { World }
import ./bags
import ./boards
import ./light { Light }
import ./postcards
import ./routes
import ./sea
import ./villages

pub fn draw(canvas: HTMLCanvasElement, world: World) {
  frame = Frame.new(canvas)
  light = Light(world.time, world.chart.size.y / F32(frame.height))
  frame.render_to_screen(black, (edit pass) => {
    pass.camera = world.chart.camera()
    sea.draw(edit pass, world.chart, light)
    routes.draw(edit pass, world, light)
    boards.draw(edit pass, world, light)
    villages.draw(edit pass, world, light)
    postcards.draw(edit pass, world, light)
    bags.draw(edit pass, world, light)
  })
}
