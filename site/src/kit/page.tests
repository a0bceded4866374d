// Opening the page, pressing its keys and reading its words. A test that has to know where things
// are on the chart uses a `Scene` as well, from scene.tests.
import test_tabs { BrowserTab, css, open_blank_tab, wait }
import ../rules/clubs { Club, club_count }

// A window's width and height, in pixels.
pub type WindowSize = (Int, Int)

// Most tests use the small one, which is quicker to draw.
pub const small_laptop: WindowSize = (960, 600)
pub const laptop: WindowSize = (1280, 800)
pub const smallest_phone: WindowSize = (320, 568)
pub const sideways_phone: WindowSize = (667, 375)
pub const phones_and_laptop = [smallest_phone, (390, 760), sideways_phone, (760, 360), laptop]

// The page is paused before its first frame, so it's always at the same opening scene, and it plays
// at ten frames a second. It gets to any other window by a resize, which tests that too.
pub fn open_paused(
  window: WindowSize = small_laptop,
  has_touch_screen: Bool = false,
) -> BrowserTab {
  tab = open_blank_tab()
  if has_touch_screen { tab.add_touch_screen() }
  tab.add_gpu()
  tab.resize(small_laptop.0, small_laptop.1)
  tab.visit("/")
  tab.set_gpu_drawing(false)
  tab.click("Pause")
  tab.set_frame_rate(10)
  wait(200ms)
  if window != small_laptop { set_window(tab, window) }
  tab
}

// It waits for the page to be laid out again.
pub fn set_window(tab: BrowserTab, window: WindowSize) {
  tab.resize(window.0, window.1)
  wait(200ms)
}

// Drawing is slow in software, so it's off except when a test is about to look at the picture.
pub fn draw(tab: BrowserTab) {
  tab.set_gpu_drawing(true)
  wait(100ms)
  tab.set_gpu_drawing(false)
}

pub fn postcard_heading(tab: BrowserTab) -> Text { tab.texts(css(".postcard h2"))[0] }

// Presses N until the postcard has this heading.
pub fn step_to(tab: BrowserTab, heading: Str) {
  for _ in 0..100 {
    if postcard_heading(tab) == heading { return }
    tab.press("n")
  }

  expect postcard_heading(tab) == heading
}

// The counts under each club's name, such as "5 5 6 7 7 6".
pub fn counts(tab: BrowserTab) -> List<Text> { tab.texts(css(".club .counts")) }

// How many of the writer's cards the club's label says that it has read.
pub fn count_at(tab: BrowserTab, club: Club, writer: Club) -> Int {
  every_count(tab)[club * club_count + writer]
}

pub fn cards_read(tab: BrowserTab) -> Int { every_count(tab).sum() }

fn every_count(tab: BrowserTab) -> List<Int> {
  tab.texts(css(".club .counts span")).map(count => count.to_int() else panic("it's a number"))
}

pub fn ticked_suggestions(tab: BrowserTab) -> List<Text> { tab.texts(css(".guide .done")) }
