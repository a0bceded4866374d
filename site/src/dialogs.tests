// The help and the list of routes. The logbook has logbook.tests.
import test_tabs { css, open_tab, role, wait }

with test_tabs

test "the help opens by its button or its key, and lists the keys" {
  tab = open_tab("/")
  tab.click("How it works")
  expect tab.has_text(role(:dialog), "vector clock")
    and tab.has_text(role(:dialog), "Pause or play")
  expect tab.has_text(role(:dialog), "The logbook has a line for each club")
    and tab.has_text(role(:dialog), "Turn Compare on or off")
  expect tab.has_text(role(:dialog), "Drop a bag on any club")
    and tab.has_text(role(:dialog), "Deliver that bag")
  tab.click("Back to the post")
  expect tab.count(role(:dialog)) == 0
  tab.press("?")
  expect tab.count(role(:dialog)) == 1
}

test "on a phone, the help opens at its beginning" {
  tab = open_tab("/")
  tab.resize(360, 640)
  tab.click("How it works")
  wait(500ms)
  expect tab.bounding_box(css(".help h2")).y > 0
}

test "in any window, each dialog opens with its heading in view, and its button closes it" {
  set_time_limit(8m)
  tab = open_tab("/")
  for (width, height) in [(320, 568), (390, 800), (800, 390), (1366, 650), (1920, 1000)] {
    tab.resize(width, height)
    for (key, button) in [("?", "Back to the post"), ("r", "Done")] {
      tab.press(key)
      wait(500ms)
      (box, heading) = (tab.bounding_box(role(:dialog)), tab.bounding_box(css("dialog h2")))
      expect 0 <= box.y < heading.y < heading.y + heading.height < F64(height)
      tab.click(button)
      wait(500ms)
      expect tab.count(role(:dialog)) == 0
    }
  }
}

test "the routes can be changed without a pointer" {
  tab = open_tab("/")
  tab.press("r")
  expect tab.count(role(:checkbox)) == 15 and not tab.is_checked("Amber and Coral")
  expect tab.value("Delay between Coral and Erica") == "13"
  tab.click("Amber and Coral")
  tab.type("Delay between Amber and Coral", "17")
  expect tab.texts(css(".timetable .number"))[..2] == ["2 s", "17 s"]

  for other in ["Beryl", "Coral", "Delft", "Frost"] { tab.click("Amber and {other}") }
  expect not tab.is_checked("Amber and Delft") and tab.is_checked("Amber and Frost")
}
