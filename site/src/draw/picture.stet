// Draws one frame, from the sea upward.
import browser
import graphics { Frame }
import shading { transparent }
import ../world/hand { Hand }
import ../world/spotlight { Spotlight }
import ../world/world { World }
import ./bags
import ./bloom
import ./boards
import ./light { Light }
import ./marker
import ./postcards
import ./ring
import ./routes
import ./sea
import ./sparks
import ./villages
import ./weather

pub fn draw(canvas: HTMLCanvasElement, world: World, hand: Hand, spotlight: Spotlight) {
  var frame = Frame.new(canvas)
  light = Light(world.time, world.chart.size.y / F32(frame.height))
  (target, framed) = (hand.target(world), spotlight.framed(world))
  scene = frame.render_to_texture(frame.width, frame.height, transparent, (edit pass) => {
    pass.camera = world.chart.camera()
    sea.draw(edit pass, world.chart, light)
    routes.draw(edit pass, world, hand, light)
    villages.draw(edit pass, world, light)
    weather.draw(edit pass, world.squall.place(world.chart), target == :squall, light)

    // A thick bundle of threads would hide the boards if it lay over them.
    postcards.draw_threads(edit pass, world, light)
    boards.draw(edit pass, world, light)
    postcards.draw(edit pass, world, framed, light)
    if hand.delivery(world) is some(delivery) { ring.draw(edit pass, delivery, world.chart, light) }
    bags.draw(edit pass, world, target, light)
    if framed?.place is some(place) { marker.draw(edit pass, place, light) }
    sparks.draw(edit pass, world.sparks, light)
  })

  bloom.finish(frame, scene)
}
