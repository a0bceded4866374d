// Delivering a bag by hand, as a learner does it.
import shading { Vec2, direction, vec2 }
import test_tabs { BrowserTab, TestColor, becomes_true, css, wait }
import ./kit/page { step_to }
import ./kit/names { bag_with, full_mailbox_notice, no_bag_message }
import ./logbook { line_of }
import ./looking { brightness, draw, open_world, owner, play }
import ./page/layout { Layout }
import ./rules/bag { Bag }
import ./rules/clubs { Club, all_clubs }
import ./world/hand { Pointer }
import ./world/world { World }

with test_tabs

const opening_counts: List<Text> = [
  "8 7 7 6 8 6", "7 7 8 6 7 6", "7 7 8 6 6 5", "5 5 6 7 7 6", "6 5 6 7 8 6", "7 6 6 6 8 7",
]

// The page, paused at its opening scene, beside a twin of its world that says where things are.
pub data Scene { tab: BrowserTab, twin: World, layout: Layout, pointer: Pointer }

pub fn Scene.new(width: Int = 1280, height: Int = 800, pointer: Pointer = :mouse) -> Scene {
  tab = open_world(has_touch_screen: pointer == :finger)
  tab.resize(width, height)
  wait(200ms)
  layout = Layout(vec2(F32(width), F32(height)))
  var twin = World.under_way()
  twin.resize(layout.chart)
  Scene { tab, twin, layout, pointer }
}

pub fn Scene.pick_up(self, bag: Bag) {
  pixel = @layout.pixel_of(@twin.place_of(bag) - vec2(0, 10)).to_f64()
  if @pointer == :finger { return @tab.finger_down(css("canvas"), pixel.x, pixel.y) }
  @tab.point_at(css("canvas"), pixel.x, pixel.y)
  @tab.pointer_down()
}

pub fn Scene.carry_to(self, place: Vec2) {
  pixel = @layout.pixel_of(place).to_f64()
  if @pointer == :finger { return @tab.finger_move(css("canvas"), pixel.x, pixel.y) }
  @tab.point_at(css("canvas"), pixel.x, pixel.y)
}

fn Scene.let_go(self) {
  if @pointer == :finger { @tab.finger_up() } else { @tab.pointer_up() }
}

fn Scene.drag_onto(self, bag: Bag, club: Club) {
  @pick_up(bag)
  @carry_to(@layout.chart.mailbox(club))
}

fn Scene.drop_on(self, bag: Bag, club: Club) {
  @drag_onto(bag, club)
  @let_go()
}

pub fn Scene.counts(self) -> List<Text> { @tab.texts(css(".club .counts")) }

pub fn Scene.color_at(self, place: Vec2) -> TestColor {
  pixel = @layout.pixel_of(place).to_f64()
  @tab.color_at(css("canvas"), pixel.x, pixel.y)
}

// Each club that has a ring over the top of it, and whose color that is.
fn Scene.rings(self) -> List<(Club, Club)> {
  draw(@tab)
  all_clubs.filter_map(club => {
    arc = List.filled_by(7, k => @layout.chart.mailbox(club) + direction(F32(k + 2) * -0.3) * 80)
    colors = arc.map(place => @color_at(place)).filter(color => brightness(color) > 200)
    writer = try all_clubs.first_where(one => colors.count(color => owner(color) == one) >= 5)
    some((club, writer))
  })
}

// The color of the sack, if the bag is on its route where the twin has it.
fn Scene.sack(self, bag: Bag) -> TestColor { @color_at(@twin.place_of(bag) + vec2(7, 3)) }

pub fn Scene.line(self, club: Str) -> List<Text> {
  @tab.press("l")
  line = line_of(@tab, club)
  @tab.press("l")
  line
}

pub fn Scene.line_end(self, club: Str, size: Int) -> List<Text> {
  line = @line(club)
  line[line.size - size..]
}

test "Amber 6 rings Delft and opens there with its cascade, and then so does Amber 7" {
  set_time_limit(8m)
  var scene = Scene()
  (amber_6, amber_7) =
    (bag_with(scene.twin, "Amber 6, to Delft"), bag_with(scene.twin, "Amber 7, to Delft"))
  others = scene.twin.post.bags.filter(bag => bag.number != amber_6.number)
  expect scene.rings().is_empty() and others.size == 21 and owner(scene.sack(amber_6)) == 0
  sacks = others.map(bag => owner(scene.sack(bag)))

  scene.drag_onto(amber_6, 3)
  expect scene.rings() == [(3, 0)] and scene.counts() == opening_counts
  scene.let_go()
  expect scene.rings().is_empty() and owner(scene.sack(amber_6)) is none
  expect others.map(bag => owner(scene.sack(bag))) == sacks
  expect scene.counts() == opening_counts[..3] + ["6 6 8 7 8 6"] + opening_counts[4..]
  expect scene.tab.texts(css(".postcard h2, .fate, .record b"))
    == ["Amber 6, to Delft", "Opened, after all that came before it.", "4 cards"]
  expect scene.line_end("Delft", 5)
    == ["opened Amber 6", "opened Beryl 6", "opened Coral 7", "opened Erica 8", "opened Coral 8"]

  scene.tab.press("l")
  expect scene.tab.texts(css(".fates li")).has("Delft: opened as it landed.")
  scene.tab.click("wrote Beryl 6")
  expect scene.tab.texts(css(".fates li"))
    .any(fate => fate.starts_with("Delft: held for ") and fate.ends_with("until Amber 6 landed."))
  scene.tab.press("l")

  scene.drop_on(amber_7, 3)
  expect scene.counts()[3] == "7 7 8 7 8 6"
  expect scene.line_end("Delft", 2) == ["opened Amber 7", "opened Beryl 7"]

  // The tally shows how far the cascade has got, which is nowhere until the world plays.
  wait(3s)
  expect scene.tab.count(css(".tally")) == 0
  scene.tab.press("p")
  expect becomes_true(3s, () => scene.tab.texts(css(".tally")).has("4 opened"))
}

test "a pinned Delft 7 that's dropped on Beryl after 70 seconds gets the post going again" {
  set_time_limit(8m)
  (width, height, pointer) = each((1280, 800, Pointer.mouse), (320, 568, Pointer.finger))
  var scene = Scene(width: width, height: height, pointer: pointer)
  scene.tab.press("b")
  scene.twin.toggle_pin()
  play(scene.tab, edit scene.twin, 700)
  scene.tab.press("p")
  others = copy scene.counts()[0]
  expect scene.tab.is_visible(full_mailbox_notice)
  expect scene.counts().map(counts => counts == others) == [true, false, true, true, true, true]

  scene.drag_onto(bag_with(scene.twin, "Delft 7, to Beryl"), 1)
  expect scene.rings() == [(1, 3)]

  // The other five write in the very next frame, so Beryl is set against what they had.
  scene.let_go()
  expect scene.counts()[1] == others
  expect not scene.tab.is_visible(full_mailbox_notice) and scene.tab.is_visible("Pin a bag")
  cascade = "{scene.twin.post.mailboxes[1].held.size} opened"
  expect 26 <= scene.twin.post.mailboxes[1].held.size < 40
  expect becomes_true(3s, () => scene.tab.texts(css(".tally")).has(cascade))
  expect becomes_true(5s, () => scene.counts().all(counts => counts != others))
}

test "Amber 6 isn't delivered if it's carried on, the touch is interrupted or the logbook opens" {
  set_time_limit(8m)
  (ending, pointer) =
    each(("sea", Pointer.mouse), ("interrupt", Pointer.finger), ("logbook", Pointer.mouse))
  scene = Scene(pointer: pointer)
  bag = bag_with(scene.twin, "Amber 6, to Delft")
  scene.drag_onto(bag, 3)
  expect scene.rings() == [(3, 0)] and owner(scene.sack(bag)) is none
  match ending {
    "sea" => scene.carry_to(vec2(560, -220))
    "interrupt" => scene.tab.cancel_touch()
    else => for _ in 0..2 { scene.tab.press("l") }
  }

  expect scene.rings().is_empty()
  if ending != "interrupt" { scene.let_go() }
  wait(2s)
  expect scene.rings().is_empty() and owner(scene.sack(bag)) == 0
  expect scene.counts() == opening_counts
}

test "Frost 7 isn't delivered by a drag that stays on Erica, and a tap pins it" {
  set_time_limit(8m)
  scene = Scene()
  (bag, line) = (bag_with(scene.twin, "Frost 7, to Erica"), scene.line("Erica"))
  scene.drag_onto(bag, 4)
  expect scene.rings().is_empty() and scene.tab.texts(css(".postcard h2")) == ["Frost 7, to Erica"]
  scene.let_go()
  wait(2s)
  draw(scene.tab)
  expect owner(scene.sack(bag)) == 5 and scene.line("Erica") == line
  expect scene.tab.is_visible("Pin a bag")

  scene.pick_up(bag)
  scene.let_go()
  expect scene.tab.is_visible("Let the bags go") and scene.counts() == opening_counts
}

test "Amber 7 is held if it's dropped on Delft too soon" {
  set_time_limit(8m)
  scene = Scene()
  scene.drop_on(bag_with(scene.twin, "Amber 7, to Delft"), 3)
  expect scene.counts() == opening_counts and scene.line_end("Delft", 1) == ["held Amber 7"]
  expect scene.tab.texts(css(".postcard h2, .fate"))
    == ["Amber 7, to Delft", "Held, waiting for Amber 6. Beryl 6 has come, but is held too."]
}

test "Amber 6 is thrown away by a club that has it, or wrote it, and Delft still gets it" {
  set_time_limit(8m)
  (club, name) = each((2, "Coral"), (0, "Amber"))
  scene = Scene()
  scene.drop_on(bag_with(scene.twin, "Amber 6, to Delft"), club)
  expect scene.counts() == opening_counts and scene.line_end(name, 1) == ["threw away Amber 6"]
  expect scene.tab.texts(css(".postcard h2, .fate"))
    == ["Amber 6, to Delft", "On its way. 5 cards are waiting for it."]
  scene.tab.press("p")
  expect becomes_true(30s, () => not scene.counts()[3].starts_with("5 "))
}

test "D delivers the framed bag and no other, or says what H says" {
  set_time_limit(8m)
  scene = Scene()
  scene.tab.press("d")
  expect scene.tab.is_visible(no_bag_message) and scene.counts() == opening_counts
  expect scene.tab.texts(css(".postcard h2")) == ["Beryl 7, to Delft"]

  step_to(scene.tab, "Amber 6, to Delft")
  scene.tab.press("h")
  step_to(scene.tab, "Delft 7, to Beryl")
  scene.tab.press("d")
  expect scene.counts() == opening_counts[..1] + ["7 7 8 7 7 6"] + opening_counts[2..]
  draw(scene.tab)
  copies = ["Beryl", "Amber", "Frost"].map(to => bag_with(scene.twin, "Delft 7, to {to}"))
  expect copies.map(bag => owner(scene.sack(bag))) == [none, 3, 3]

  // Amber 6 has the only pin.
  expect scene.tab.is_visible("Let the bags go")
  step_to(scene.tab, "Amber 6, to Delft")
  scene.tab.press("h")
  expect scene.tab.is_visible("Pin a bag")
}

test "D does nothing in the logbook, and acts once however long it's held down" {
  set_time_limit(8m)
  scene = Scene()
  step_to(scene.tab, "Amber 6, to Delft")
  for key in ["l", "d", "l"] { scene.tab.press(key) }
  expect scene.counts() == opening_counts

  scene.tab.key_down("d")
  scene.tab.key_repeat("d")
  step_to(scene.tab, "Amber 7, to Delft")
  scene.tab.key_repeat("d")
  expect scene.counts()[3] == "6 6 8 7 8 6" and not scene.tab.is_visible(no_bag_message)
}

test "D can deliver the bag that's being dragged, and letting go then does nothing more" {
  set_time_limit(8m)
  scene = Scene()
  line = scene.line("Coral")
  scene.drag_onto(bag_with(scene.twin, "Amber 6, to Delft"), 2)
  scene.tab.press("d")
  scene.let_go()
  expect scene.counts()[3] == "6 6 8 7 8 6" and scene.line("Coral") == line
  expect scene.tab.is_visible("Pin a bag")
}
