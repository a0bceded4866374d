// Checking what covers what, by the boxes that Chromium lays out. None of it asks the page's own
// layout where things are.
import shading { Vec2, vec2 }
import test_tabs { BoundingBox, BrowserTab, becomes_true, css }
import ../rules/clubs { Club, all_clubs }
import ../world/chart { Chart }
import ./frames { half_frame, orbit_corners }
import ./names { amber, delft, full_mailbox_notice }
import ./page { WindowSize, set_window }

// Where the clubs are in the window, going by their names. `scale` is in pixels to a unit.
pub data Sighting { mailboxes: List<Vec2>, scale: F32 }

pub fn Sighting.new(tab: BrowserTab, window: WindowSize) -> Sighting {
  names = tab.bounding_boxes(css(".club")).map(box => vec2(F32(box.x + box.width / 2), F32(box.y)))
  chart = Chart(F32(window.0) / F32(window.1))
  scale =
    (names[delft] - names[amber]).length() / (chart.mailbox(delft) - chart.mailbox(amber)).length()
  Sighting { mailboxes: names.map(name => name - vec2(0, 89 * scale)), scale }
}

// `low` and `high` are its corners on the chart, measured from the club's mailbox.
fn Sighting.box(self, club: Club, low: Vec2, high: Vec2) -> BoundingBox {
  (at, size) = ((@mailboxes[club] + low * @scale).to_f64(), ((high - low) * @scale).to_f64())
  BoundingBox { x: at.x, y: at.y, width: size.x, height: size.y }
}

pub fn shown(tab: BrowserTab, selector: Literal) -> List<BoundingBox> {
  if not tab.is_visible(css(selector)) { return [] }
  tab.bounding_boxes(css(selector)).filter(box => box.height > 0)
}

// Each piece of the words that lie over the chart, and the buttons.
pub fn words_shown(tab: BrowserTab) -> List<BoundingBox> {
  shown(tab, ".masthead > *, .toolbar, .guide li, .guide p, .postcard")
}

// Resizes the page. The words and the clubs must all be in the window, and cover none of each
// other.
pub fn expect_all_in_sight(tab: BrowserTab, window: WindowSize) {
  set_window(tab, window)
  (width, height) = (F64(window.0), F64(window.1))
  sighting = Sighting(tab, window)
  mailboxes = all_clubs.map(club => sighting.box(club, vec2(-14, -28), vec2(24, 22)))
  boards = all_clubs.map(club => sighting.box(club, vec2(-68, 49), vec2(68, 87)))
  (words, labels) = (words_shown(tab), shown(tab, ".club"))
  all = words + mailboxes + boards + labels
  for at, box in all {
    expect box.x >= 0 and box.x + box.width <= width
    expect box.y >= 0 and box.y + box.height <= height
    expect (window, all[..at].first_where(other => other.overlaps(box)), box) == (window, none, box)
  }

  // However many cards are held, they and the frame keep within these.
  for club in all_clubs {
    cards = sighting.box(club, orbit_corners.0 - half_frame, orbit_corners.1 + half_frame)
    expect (window, club, words.first_where(box => box.overlaps(cards))) == (window, club, none)
  }

  // A club's name and counts touch neither the window's edge nor the space between those words.
  blocks = tab.bounding_boxes(css(".masthead, .guide"))
  for label in labels {
    expect label.x > 0 and label.x + label.width < width and label.y + label.height < height
    expect (window, blocks.first_where(block => block.overlaps(label))) == (window, none)
  }

  for delay in shown(tab, ".delay") { expect not labels.any(label => label.overlaps(delay)) }
  expect shown(tab, "h1, .postcard h2, .count-row, .fate").size == 5
  expect not tab.overflows_horizontally(css("h1, .postcard, .count-row, .count-row b"))
}

// Leaves the page paused, with the notice showing and the longest fate that's to be had.
pub fn fill_a_mailbox(tab: BrowserTab) {
  for key in ["b", "s", "p"] { tab.press(key) }
  expect becomes_true(60s, () => tab.is_visible(full_mailbox_notice))
  tab.press("p")
  var longest = 0
  for _ in 0..60 {
    tab.press("n")
    longest = max(longest, tab.texts(css(".fate"))[0].size)
  }

  while tab.texts(css(".fate"))[0].size < longest { tab.press("shift+n") }
  expect tab.has_text(css(".fate"), "are held too.")
}

// Whether each of the words has given way, in the order that they should.
fn given_way(tab: BrowserTab) -> List<Bool> {
  expect shown(tab, ".postcard q").size == shown(tab, ".stamp").size
  expect shown(tab, ".guide li").size >= 1
  [
    shown(tab, ".masthead p").is_empty(),
    shown(tab, ".guide li").size == 1,
    shown(tab, ".postcard q").is_empty(),
  ]
}

// These take in the smallest windows, and both sides of each size at which the styles change.
pub fn expect_all_in_sight_in_any_window(tab: BrowserTab) {
  for width in [320, 360, 390, 482, 483, 599, 600, 619, 620, 667, 680, 800, 960, 1280, 2400] {
    for height in [360, 450, 451, 568, 640, 800, 1300] {
      if width < 667 and height < 568 { continue }
      window = (width, height)
      expect_all_in_sight(tab, window)
      gone = given_way(tab)
      expect (window, gone) == (window, gone.sorted().reversed())
    }
  }
}
