// Helpers for the tests that look at the page. It opens on the same world each time, so a test
// makes a twin of that world, which says where to look.
import shading { Vec2, vec2, vec3 }
import test_tabs { BrowserTab, TestColor, css, open_blank_tab, wait }
import ./page/layout as page_layout { Layout }
import ./rules/bag { Bag }
import ./rules/clubs { Club, all_clubs }
import ./world/world { World }

const window_size = vec2(960, 600)
pub const layout = Layout(window_size).chart

// The page is paused before its first frame, so that it matches a twin of its world exactly.
// Drawing is slow in software, so it's off except when a test looks.
pub fn open_world(has_touch_screen: Bool = false) -> BrowserTab {
  tab = open_blank_tab()
  if has_touch_screen { tab.add_touch_screen() }
  tab.add_gpu()
  tab.resize(960, 600)
  tab.visit("/")
  tab.set_gpu_drawing(false)
  tab.click("Pause")
  tab.set_frame_rate(10)
  wait(200ms)
  tab
}

pub fn draw(tab: BrowserTab) {
  tab.set_gpu_drawing(true)
  wait(100ms)
  tab.set_gpu_drawing(false)
}

pub fn color_at(tab: BrowserTab, place: Vec2) -> TestColor {
  pixel = layout.to_window(place) * window_size
  tab.color_at(css("canvas"), F64(pixel.x), F64(pixel.y))
}

// The clubs' colors are written out again here, so that a mix-up in the page's own would show.
const hues = [
  (255, 190, 61), (75, 227, 155), (255, 106, 92), (95, 157, 255), (227, 131, 255), (180, 241, 255),
]

pub fn brightness(color: TestColor) -> Int { max(color.r, max(color.g, color.b)) }

// The club whose color this is most like, however bright it is. It's none for anything dark.
pub fn owner(color: TestColor) -> Club? {
  if brightness(color) < 120 { return none }
  seen = vec3(F32(color.r), F32(color.g), F32(color.b)).normalize_or_zero()
  all_clubs.max_by(club => {
    (r, g, b) = hues[club]
    seen.dot(vec3(F32(r), F32(g), F32(b)).normalize_or_zero())
  })
}

// The bags that are out in the open, with no other in front of them.
pub fn clear_bags(world: World) -> List<Bag> {
  world.post.bags.filter(bag => {
    crowd =
      world.post.bags.count(other => (world.place_of(other) - world.place_of(bag)).length() < 50)
    0.2 < bag.progress < 0.8 and crowd == 1 and world.route_of(bag).delay() > 4
  })
}

// How many of the writer's cards the club's label says that it has read.
pub fn count_at(tab: BrowserTab, club: Club, writer: Club) -> Int {
  tab.texts(css(".club .counts span"))[club * 6 + writer].to_int() else panic("it's a number")
}

pub fn cards_read(tab: BrowserTab) -> Int {
  tab.texts(css(".club .counts span")).sum(count => count.to_int() else panic("it's a number"))
}

// Runs the page and its twin together, a frame at a time, and pauses the page again.
pub fn play(tab: BrowserTab, edit twin: World, frames: Int) {
  tab.press("p")
  wait(100ms * frames)
  tab.press("p")
  for _ in 0..frames { _ = twin.step(0.1) }
}

pub fn point_at(tab: BrowserTab, place: Vec2) {
  pixel = layout.to_window(place) * window_size
  tab.point_at(css("canvas"), F64(pixel.x), F64(pixel.y))
}

pub fn touch(tab: BrowserTab, place: Vec2, finger: Int) {
  pixel = layout.to_window(place) * window_size
  tab.finger_down(css("canvas"), F64(pixel.x), F64(pixel.y), finger: finger)
}

pub fn draw_line(tab: BrowserTab, from: Club, to: Club) {
  point_at(tab, layout.mailbox(from))
  tab.pointer_down()
  point_at(tab, layout.mailbox(to))
  tab.pointer_up()
}
