// What covers what, in windows of every size. The boxes are those that Chromium lays out.
import shading { Vec2, vec2 }
import test_tabs { BoundingBox, BrowserTab, becomes_true, css, wait }
import ./kit/names { full_mailbox_notice }
import ./looking { count_at, open_world, owner }
import ./page/layout { half_frame, orbit_corners }
import ./rules/clubs { Club, all_clubs }
import ./world/chart { Chart }

with test_tabs

pub const ticket_windows = [(320, 568), (390, 760), (667, 375), (760, 360), (1280, 800)]

// Where the clubs are in the window, going by their names. `scale` is in pixels to a unit.
data Sighting { mailboxes: List<Vec2>, scale: F32 }

fn sight(tab: BrowserTab, width: Int, height: Int) -> Sighting {
  names = tab.bounding_boxes(css(".club")).map(box => vec2(F32(box.x + box.width / 2), F32(box.y)))
  chart = Chart(F32(width) / F32(height))
  scale = (names[3] - names[0]).length() / (chart.mailbox(3) - chart.mailbox(0)).length()
  Sighting { mailboxes: names.map(name => name - vec2(0, 89 * scale)), scale }
}

// `low` and `high` are its corners on the chart, measured from the club's mailbox.
fn Sighting.box(self, club: Club, low: Vec2, high: Vec2) -> BoundingBox {
  (at, size) = ((@mailboxes[club] + low * @scale).to_f64(), ((high - low) * @scale).to_f64())
  BoundingBox { x: at.x, y: at.y, width: size.x, height: size.y }
}

pub fn shown(tab: BrowserTab, selector: Literal) -> List<BoundingBox> {
  if not tab.is_visible(css(selector)) { return [] }
  tab.bounding_boxes(css(selector)).filter(box => box.height > 0)
}

pub fn expect_all_in_sight(tab: BrowserTab, width: Int, height: Int) {
  tab.resize(width, height)
  wait(200ms)
  sighting = sight(tab, width, height)
  mailboxes = all_clubs.map(club => sighting.box(club, vec2(-14, -28), vec2(24, 22)))
  boards = all_clubs.map(club => sighting.box(club, vec2(-68, 49), vec2(68, 87)))
  words = shown(tab, ".masthead > *, .toolbar, .guide li, .guide p, .postcard")
  all = words + mailboxes + boards + shown(tab, ".club")
  for at, box in all {
    expect box.x >= 0 and box.x + box.width <= F64(width)
    expect box.y >= 0 and box.y + box.height <= F64(height)
    expect (width, height, all[..at].first_where(other => other.overlaps(box)), box)
      == (width, height, none, box)
  }

  // However many cards are held, they and the frame keep within these.
  for club in all_clubs {
    cards = sighting.box(club, orbit_corners.0 - half_frame, orbit_corners.1 + half_frame)
    expect (width, height, club, words.first_where(box => box.overlaps(cards)))
      == (width, height, club, none)
  }

  labels = shown(tab, ".club")
  for delay in shown(tab, ".delay") { expect not labels.any(label => label.overlaps(delay)) }
  expect shown(tab, "h1, .postcard h2, .count-row, .fate").size == 5
  expect not tab.overflows_horizontally(css("h1, .postcard, .count-row, .count-row b"))
}

// Leaves the page paused, with the notice showing and the longest fate that's to be had.
pub fn fill_a_mailbox(tab: BrowserTab) {
  for key in ["b", "s", "p"] { tab.press(key) }
  expect becomes_true(60s, () => tab.is_visible(full_mailbox_notice))
  tab.press("p")
  var longest = 0
  for _ in 0..60 {
    tab.press("n")
    longest = max(longest, tab.texts(css(".fate"))[0].size)
  }

  while tab.texts(css(".fate"))[0].size < longest { tab.press("shift+n") }
  expect tab.has_text(css(".fate"), "are held too.")
}

test "on small phones, the words are clear of each other and the clubs, which don't move for them" {
  set_time_limit(8m)
  tab = open_world()
  var before = List<Sighting>()
  for (width, height) in ticket_windows {
    expect_all_in_sight(tab, width, height)
    before.push(sight(tab, width, height))
  }

  fill_a_mailbox(tab)
  for at, (width, height) in ticket_windows {
    expect_all_in_sight(tab, width, height)
    for club, place in sight(tab, width, height).mailboxes {
      expect (place - before[at].mailboxes[club]).length() < 0.1
    }
  }
}

test "on small phones, Erica's mailbox is drawn above her name, and a tap on it has her write" {
  set_time_limit(8m)
  (width, height) = each(ticket_windows)
  tab = open_world()
  tab.resize(width, height)
  looking.draw(tab)
  sighting = sight(tab, width, height)
  enamel = (sighting.mailboxes[4] + vec2(3, 10) * sighting.scale).to_f64()
  expect owner(tab.color_at(css("canvas"), enamel.x, enamel.y)) == 4

  // Left alone, nobody writes in the first half second.
  tab.finger_down(css("canvas"), enamel.x, enamel.y)
  tab.finger_up()
  before = count_at(tab, 4, 4)
  tab.press("p")
  wait(100ms)
  expect count_at(tab, 4, 4) == before + 1
}

// Whether each of the words has given way, in the order that they should.
fn given_way(tab: BrowserTab) -> List<Bool> {
  expect shown(tab, ".postcard q").size == shown(tab, ".stamp").size
  expect shown(tab, ".guide li").size >= 1
  [
    shown(tab, ".masthead p").is_empty(),
    shown(tab, ".guide li").size == 1,
    shown(tab, ".postcard q").is_empty(),
  ]
}

// These take in the smallest windows, and both sides of each size at which the styles change.
pub fn expect_all_in_sight_in_any_window(tab: BrowserTab) {
  for width in [320, 360, 390, 482, 483, 599, 600, 619, 620, 667, 680, 800, 960, 1280, 2400] {
    for height in [360, 450, 451, 568, 640, 800, 1300] {
      if width < 667 and height < 568 { continue }
      expect_all_in_sight(tab, width, height)
      gone = given_way(tab)
      expect (width, height, gone) == (width, height, gone.sorted().reversed())
    }
  }
}

// A touch screen has larger buttons.
test "in any window, with the most words, all is in sight and things give way in their order" {
  set_time_limit(8m)
  tab = open_world(has_touch_screen: each(false, true))
  fill_a_mailbox(tab)
  expect_all_in_sight_in_any_window(tab)
}

// The message and the notice each take one more line below a certain width.
test "in any window, a passing message is clear of the other words, the clubs and their cards" {
  set_time_limit(8m)
  tab = open_world(has_touch_screen: true)
  fill_a_mailbox(tab)
  for (width, height) in [
    (320, 568), (330, 640), (349, 568), (350, 568), (360, 640), (434, 568), (435, 568), (483, 568),
    (619, 568), (667, 360), (667, 451), (960, 360), (960, 600), (768, 1300), (1280, 800),
    (2400, 1300),
  ] {
    tab.press("d")
    expect_all_in_sight(tab, width, height)
    expect shown(tab, ".message").size == 1 and tab.is_visible(full_mailbox_notice)
  }
}
