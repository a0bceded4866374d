// The logbook in windows of every size, by finger and by keys.
import test_tabs { BrowserTab, css, open_blank_tab, role, wait }
import ./kit/logbook { chosen_title, expect_logbook_in_sight, is_in_view }
import ./kit/names { verdict_on_erica_4 }
import ./kit/page { WindowSize, open_paused, phones_and_laptop }
import ./kit/sight { expect_all_in_sight }

with test_tabs

// Swipes along the lines until the card's writing is in view, and taps that.
fn swipe_to(tab: BrowserTab, title: Str) {
  (target, view) = (role(:button, "wrote {title}"), tab.bounding_box(css(".scroller")))
  for _ in 0..60 {
    if is_in_view(tab, target) { break }
    way = if tab.bounding_box(target).x < view.x { 0.35 } else { -0.35 }
    tab.finger_down(css(".scroller"), view.width * (0.5 - way), view.height / 2)
    tab.finger_move(css(".scroller"), view.width * (0.5 + way), view.height / 2)
    tab.finger_up()
  }

  expect is_in_view(tab, target)
  tab.tap(target)
}

fn choose_by_key(tab: BrowserTab, key: Str, title: Str) {
  for _ in 0..45 {
    if not chosen_title(tab).ends_with(title) { tab.press(key) }
  }

  expect is_in_view(tab, role(:button, "wrote {title}"))
}

fn expect_verdict_in_sight(tab: BrowserTab, window: WindowSize) {
  expect tab.texts(css(".entry .count-row, .verdict"))
    == ["Erica 4 2 1 1 1 3 2", "Frost 3 2 1 1 1 3 2", verdict_on_erica_4]
  expect_logbook_in_sight(tab, window)
}

test "on a phone or a desk, a verdict can be had by touch alone, and again by keys alone" {
  set_time_limit(8m)
  window = each(phones_and_laptop)
  tab = open_paused(window: window, has_touch_screen: true)

  // The button may now be where Pause was just pressed, and the page ignores a double press.
  wait(1s)
  tab.tap("Open the logbook")
  swipe_to(tab, "Erica 4")
  tab.tap("Compare")
  swipe_to(tab, "Frost 3")
  expect_verdict_in_sight(tab, window)
  tab.tap("Close the logbook")
  expect tab.count(css(".guide li:nth-child(5).done")) == 1
  expect_all_in_sight(tab, window)

  tab.press_in("Open the logbook", "enter")
  choose_by_key(tab, "shift+n", "Erica 4")
  tab.press("c")
  choose_by_key(tab, "n", "Frost 3")
  expect_verdict_in_sight(tab, window)
  tab.press("escape")
  expect tab.is_focused("Open the logbook")
}

test "in any window, the fates, an anchored card and a verdict are all in sight" {
  set_time_limit(8m)
  tab = open_blank_tab()
  tab.add_touch_screen()
  tab.visit("/")
  for key in ["l", "c", "n"] {
    tab.press(key)

    // These take in the smallest windows, and both sides of each size at which the styles change.
    for width in [320, 390, 640, 641, 667, 800, 1280, 2400] {
      for height in [360, 450, 451, 568, 640, 800, 1300] {
        if width >= 667 or height >= 568 { expect_logbook_in_sight(tab, (width, height)) }
      }
    }
  }
}

test "no mark touches another" {
  set_time_limit(2m)
  tab = open_blank_tab()
  tab.resize(667, 360)
  tab.visit("/")
  tab.press("l")
  faces = tab.bounding_boxes(css(".mark .face"))
  for at, face in faces { expect not faces[..at].any(other => other.overlaps(face)) }
}
