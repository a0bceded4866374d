// The page beside a twin of its world, which says where to point and where to look. Places are on
// the chart. A method that takes `edit self` does the same to both. The others leave the twin as it
// was, so it can still say where a bag used to be.
import shading { Vec2, vec2 }
import test_tabs { TestColor, BrowserTab, css, wait }
import ../livery
import ../page/delays
import ../page/fitting
import ../page/layout { Layout }
import ../rules/bag { Bag }
import ../rules/clubs { Club }
import ../rules/routes { Pair }
import ../world/hand { Pointer }
import ../world/sparks { Spark }
import ../world/world { World }
import ./names { bag_with }
import ./page { WindowSize, draw, open_paused, set_window, small_laptop, step_to }

pub data Scene { tab: BrowserTab, twin: World, layout: Layout, pointer: Pointer }

pub fn Scene.new(window: WindowSize = small_laptop, pointer: Pointer = :mouse) -> Scene {
  tab = open_paused(window: window, has_touch_screen: pointer == :finger)
  var scene = Scene { tab, twin: World.under_way(), layout: layout_in(window), pointer }
  scene.twin.resize(scene.layout.chart)
  scene
}

fn layout_in(window: WindowSize) -> Layout {
  fitting.layout_for(vec2(F32(window.0), F32(window.1)))
}

pub fn Scene.resize(edit self, window: WindowSize) {
  set_window(@tab, window)
  @layout = layout_in(window)
  @twin.resize(@layout.chart)
}

// Plays for so many frames, at ten to a second, and pauses again.
pub fn Scene.play(edit self, frames: Int) {
  @tab.press("p")
  wait(100ms * frames)
  @tab.press("p")
  for _ in 0..frames { _ = @twin.step(0.1) }
}

// The same, until there's a spark of the kind that's wanted.
pub fn Scene.play_until(edit self, is_wanted: fn(Spark) -> Bool) {
  var ahead = copy @twin, frames = 0
  while not ahead.sparks.all.any(is_wanted) {
    expect frames < 900
    _ = ahead.step(0.1)
    frames += 1
  }

  @play(frames)
}

// Presses B, which pins a bag or lets them all go. At the opening scene it pins Delft 7, to Beryl.
pub fn Scene.toggle_pin(edit self) {
  @tab.press("b")
  @twin.toggle_pin()
}

// Pins the bag that has this heading, by N and H.
pub fn Scene.pin(edit self, heading: Str) {
  step_to(@tab, heading)
  @tab.press("h")
  @twin.holds.pin(@bag(heading).number)
}

// Drags from one club to another, which opens their route or closes it.
pub fn Scene.draw_line(edit self, from: Club, to: Club) {
  @drag(@mailbox(from), @mailbox(to))
  ends = Pair.of_clubs(from, to) else panic("a route joins two clubs")
  if @twin.network.is_open(ends) { _ = @twin.close_route(ends) } else { @twin.open_route(ends) }
}

// The list of routes has to be open.
pub fn Scene.set_delay(edit self, ends: Pair, seconds: Int) {
  @tab.type("Delay between {livery.name(ends.low)} and {livery.name(ends.high)}", "{seconds}")
  delays.set(edit @twin, ends, F32(seconds), @layout)
}

// Where things are.

pub fn Scene.mailbox(self, club: Club) -> Vec2 { @layout.chart.mailbox(club) }

pub fn Scene.bag(self, heading: Str) -> Bag { bag_with(@twin, heading) }

// The bags that are out in the open, with no other in front of them.
pub fn Scene.clear_bags(self) -> List<Bag> {
  @twin.post.bags.filter(bag => {
    crowd =
      @twin.post.bags.count(other => (@twin.place_of(other) - @twin.place_of(bag)).length() < 50)
    0.2 < bag.progress < 0.8 and crowd == 1 and @twin.route_of(bag).delay() > 4
  })
}

pub fn Scene.clear_bag(self) -> Bag {
  @clear_bags().first() else panic("some bags are in the open")
}

// The pointer, which is the mouse or a finger.

pub fn Scene.press_at(self, place: Vec2) {
  if @pointer == :finger { return @touch(place, 1) }
  @move_to(place)
  @tab.pointer_down()
}

pub fn Scene.touch(self, place: Vec2, finger: Int) {
  pixel = @layout.pixel_of(place).to_f64()
  @tab.finger_down(css("canvas"), pixel.x, pixel.y, finger: finger)
}

pub fn Scene.move_to(self, place: Vec2) {
  pixel = @layout.pixel_of(place).to_f64()
  if @pointer == :finger { return @tab.finger_move(css("canvas"), pixel.x, pixel.y) }
  @tab.point_at(css("canvas"), pixel.x, pixel.y)
}

pub fn Scene.let_go(self) {
  if @pointer == :finger { @tab.finger_up() } else { @tab.pointer_up() }
}

pub fn Scene.tap(self, place: Vec2) {
  @press_at(place)
  @let_go()
}

pub fn Scene.drag(self, from: Vec2, to: Vec2) {
  @press_at(from)
  @move_to(to)
  @let_go()
}

// It's taken between its sack and its carrier.
pub fn Scene.pick_up(self, bag: Bag) { @press_at(@twin.place_of(bag) - vec2(0, 10)) }

pub fn Scene.carry_onto(self, bag: Bag, club: Club) {
  @pick_up(bag)
  @move_to(@mailbox(club))
}

pub fn Scene.drop_on(self, bag: Bag, club: Club) {
  @carry_onto(bag, club)
  @let_go()
}

// The picture, as it was last drawn.

pub fn Scene.color_at(self, place: Vec2) -> TestColor {
  pixel = @layout.pixel_of(place).to_f64()
  @tab.color_at(css("canvas"), pixel.x, pixel.y)
}

// The color of the bag's sack, if it's where the twin has it.
pub fn Scene.sack(self, bag: Bag) -> TestColor { @color_at(@twin.place_of(bag) + vec2(7, 3)) }

// Draws the picture, and says whether each of the frame's four corners is white around this place.
pub fn Scene.is_framed(self, place: Vec2) -> Bool {
  draw(@tab)
  [vec2(-1, -1), vec2(1, -1), vec2(-1, 1), vec2(1, 1)].all(corner => {
    arm = [17, 18, 19].map(y => @color_at(place + vec2(17, F32(y)) * corner))
    arm.any(color => min(color.r, min(color.g, color.b)) > 235)
  })
}
