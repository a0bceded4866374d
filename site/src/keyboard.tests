// Whatever the pointer can do or find out, the keyboard can too.
import test_tabs { css }
import ./looking { open_world }

with test_tabs

test "everything that the page suggests can be tried with the keyboard" {
  set_time_limit(8m)
  tab = open_world()
  for key in ["b", "left", "r"] { tab.press(key) }
  tab.press_in("Amber and Coral", "space")
  tab.press_in("Delay between Amber and Coral", "right")
  tab.press("escape")
  expect tab.count(css(".guide li")) == 4 and tab.count(css(".guide .done")) == 4
}
