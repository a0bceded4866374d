// What covers what, in windows of every size. The boxes are those that Chromium lays out.
import test_tabs
import ./kit/names { full_mailbox_notice }
import ./kit/page { open_paused, phones_and_laptop }
import ./kit/sight {
  Sighting, expect_all_in_sight, expect_all_in_sight_in_any_window, fill_a_mailbox, shown,
}

with test_tabs

test "on a phone or a desk, the words are clear of each other and the clubs, which don't move for them" {
  set_time_limit(8m)
  tab = open_paused()
  windows = phones_and_laptop.list() + [(360, 640), (390, 800), (768, 1024), (800, 390), (900, 900)]
  var before = List<Sighting>()
  for window in windows {
    expect_all_in_sight(tab, window)
    before.push(Sighting(tab, window))
  }

  fill_a_mailbox(tab)
  for at, window in windows {
    expect_all_in_sight(tab, window)
    for club, place in Sighting(tab, window).mailboxes {
      expect (place - before[at].mailboxes[club]).length() < 0.1
    }
  }
}

// A touch screen has larger buttons.
test "in any window, with the most words, all is in sight and things give way in their order" {
  set_time_limit(8m)
  tab = open_paused(has_touch_screen: each(false, true))
  fill_a_mailbox(tab)
  expect_all_in_sight_in_any_window(tab)
}

// The message and the notice each take one more line below a certain width.
test "in any window, a passing message is clear of the other words, the clubs and their cards" {
  set_time_limit(8m)
  tab = open_paused(has_touch_screen: true)
  fill_a_mailbox(tab)
  for window in [
    (320, 568), (330, 640), (349, 568), (350, 568), (360, 640), (434, 568), (435, 568), (483, 568),
    (619, 568), (667, 360), (667, 451), (960, 360), (960, 600), (768, 1300), (1280, 800),
    (2400, 1300),
  ] {
    tab.press("d")
    expect_all_in_sight(tab, window)
    expect shown(tab, ".message").size == 1 and tab.is_visible(full_mailbox_notice)
  }
}
