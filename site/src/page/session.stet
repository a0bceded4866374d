// The running world, which is stepped and drawn on each frame.
import browser
import gpu
import graphics
import ../draw/picture
import ../world/world { World }

pub table Pace | factor: F32 | label: Str {
  usual        | 1           | "1×"
  quick        | 2           | "2×"
  slow         | 0.5         | "½×"
}

pub var world = World.under_way()
pub var has_gpu: Bool? = none
pub var is_paused = false
pub var pace = Pace.usual

pub fn toggle_pause() { @is_paused = not @is_paused }

pub fn change_pace() { @pace = Pace.all[(Int(@pace) + 1) % Pace.all.size] }

// A browser may take its GPU away, as after a long sleep. The world is kept on the CPU, so it goes
// on from where it was when the GPU comes back.
pub fn play(canvas: HTMLCanvasElement) {
  var last_frame = await Window.next_frame()
  loop {
    now = await Window.next_frame()

    // A hidden tab gets no frames, so the gap is limited.
    seconds = F32((now - last_frame).clamp(0, 100) / 1000)
    last_frame = now
    if @has_gpu != true { continue }
    graphics.resize_to_display(canvas)
    @world.resize(F32(max(canvas.width, 1)) / F32(max(canvas.height, 1)))
    if not @is_paused { _ = @world.step(seconds * @pace.factor) }
    picture.draw(canvas, @world)
  }
}

task find_gpu {
  loop {
    @has_gpu = await gpu.start()
    if @has_gpu == true {
      await gpu.lost()
      @has_gpu = none
    }

    await sleep(2s)
  }
}
