// The running world, which is stepped and drawn on each frame.
import browser
import gpu
import graphics
import shading { Vec2, vec2 }
import ../draw/picture
import ../rules/clubs { Club }
import ../rules/routes { Pair }
import ../world/hand { Deed, Hand, Refusal, toggle }
import ../world/keys
import ../world/reading { Reading }
import ../world/spotlight { Spotlight }
import ../world/world { World }
import ./chimes
import ./delays
import ./dialogs
import ./fitting
import ./message
import ./words

pub table Pace | factor: F32 | label: Str {
  usual        | 1           | "1×"
  quick        | 2           | "2×"
  slow         | 0.5         | "½×"
}

pub var world = World.under_way()
pub var layout = fitting.layout_for(size_of(window.inner_width, window.inner_height))
pub var hand = Hand()
pub var spotlight = Spotlight(@world)
pub var has_gpu: Bool? = none

// Someone who has asked for less motion chooses when it starts.
pub var is_paused = window.match_media("(prefers-reduced-motion: reduce)").matches
pub var pace = Pace.usual

// What the learner has done so far.
pub var deeds = Set<Deed>()

pub fn toggle_pause() { @is_paused = not @is_paused }

pub fn change_pace() { @pace = Pace.all[(Int(@pace) + 1) % Pace.all.size] }

pub fn toggle_route(ends: Pair) {
  deed = toggle(edit @world, ends) catch refusal { return explain(refusal) }
  @deeds.add(deed)
}

pub fn set_delay(ends: Pair, seconds: F32) {
  delays.set(edit @world, ends, seconds, @layout)
  @deeds.add(:stretched_route)
}

pub fn toggle_pin() {
  @world.toggle_pin()
  @deeds.add(:held_bag)
}

pub fn skip_spotlight(steps: Int) { @spotlight.skip(@world, steps) }

pub fn toggle_pin_in_spotlight() {
  keys.toggle_pin(edit @world, @spotlight) catch refusal { return explain(refusal) }
  @deeds.add(:held_bag)
}

pub fn deliver_in_spotlight() {
  keys.deliver(edit @world, edit @hand, @spotlight) catch refusal { explain(refusal) }
}

pub fn greet(club: Club) {
  @world.greet(club)
  @deeds.add(:greeted)
}

pub fn push_squall(toward: Vec2) {
  @world.squall.push(toward, @world.chart)
  @deeds.add(:moved_squall)
}

// While it's open the world waits, whether or not it's paused.
pub fn open_logbook() {
  start = Reading.begin(@world.logbook, @spotlight.subject?.card.id)
  if start is some(reading) { dialogs.open(:logbook(reading)) }
  @finger = none
  @hand.withdraw(edit @world)
}

pub fn note_verdict() { @deeds.add(:compared_cards) }

fn explain(refusal: Refusal) { message.say(words.refusal(refusal)) }

// The hand follows the first finger that comes down, and no other until that one is lifted.
var finger: Int? = none

pub fn press(event: PointerEvent) {
  if @finger is not none or event.button != 0 { return }
  @finger = event.id
  @hand.press(edit @world, place_of(event), pointer: if event.touch { :finger } else { :mouse })
  @spotlight.point_at(@world, @hand.target(@world))
}

// A drag that began on the chart goes on sending it moves, even under the logbook.
pub fn move(event: PointerEvent) {
  if dialogs.is_logbook_open or (@finger is not none and @finger != event.id) { return }
  @hand.move_to(edit @world, place_of(event))
  @spotlight.point_at(@world, @hand.target(@world))
}

pub fn release(event: PointerEvent) {
  if @finger != event.id { return }
  @finger = none
  done = @hand.release(edit @world) catch refusal { return explain(refusal) }
  if done is some(deed) { @deeds.add(deed) }
}

// The pointer has left the chart, or the browser has taken it over.
pub fn lose(event: PointerEvent) {
  if @finger is not none and @finger != event.id { return }
  @finger = none
  @hand.cancel(edit @world)
}

// A drag can leave the window, but what it's holding stays in view.
fn place_of(event: PointerEvent) -> Vec2 {
  (x, y) = (event.x / max(event.width, 1), event.y / max(event.height, 1))
  @world.chart.from_window(vec2(F32(x.clamp(0.01, 0.99)), F32(y.clamp(0.01, 0.99))))
}

// A browser may take its GPU away, as after a long sleep. The world is kept on the CPU, so it goes
// on from where it was when the GPU comes back.
pub fn play(canvas: HTMLCanvasElement) {
  var last_frame = await Window.next_frame()
  loop {
    now = await Window.next_frame()

    // A hidden tab gets no frames, so the gap is limited. Cascades count on the world's steps being
    // 0.2 seconds at most.
    seconds = F32((now - last_frame).clamp(0, 100) / 1000)
    last_frame = now
    fit_to(size_of(F64(canvas.client_width), F64(canvas.client_height)))
    if @has_gpu != true or dialogs.is_logbook_open { continue }
    graphics.resize_to_display(canvas)
    if not @is_paused { advance(seconds * @pace.factor) }
    @hand.step(edit @world, seconds)
    picture.draw(canvas, @world, @hand, @spotlight)
  }
}

fn size_of(width: F64, height: F64) -> Vec2 { vec2(F32(max(width, 1)), F32(max(height, 1))) }

fn fit_to(size: Vec2) {
  if size != @layout.window { @layout = fitting.layout_for(size) }
  @world.resize(@layout.chart)
}

fn advance(seconds: F32) {
  for event in @world.step(seconds) { chimes.announce(event) }
  @spotlight.step(@world, seconds)
}

task find_gpu {
  loop {
    @has_gpu = await gpu.start()
    if @has_gpu == true {
      await gpu.lost()
      @has_gpu = none
    }

    await sleep(2s)
  }
}
