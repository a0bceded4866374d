// The help and the list of routes. The logbook has logbook.tests.
import test_tabs { css, open_tab, role, wait }
import ./kit/names { delft, no_bag_message }
import ./kit/page { counts, laptop, open_paused }
import ./kit/scene { Scene }

with test_tabs

test "the help opens by its button or its key, and lists the keys" {
  tab = open_tab("/")
  tab.click("How it works")
  expect tab.has_text(role(:dialog), "vector clock")
    and tab.has_text(role(:dialog), "Pause or play")
  expect tab.has_text(role(:dialog), "The logbook has a line for each club")
    and tab.has_text(role(:dialog), "Turn Compare on or off")
  expect tab.has_text(role(:dialog), "Drop a bag on any club")
    and tab.has_text(role(:dialog), "Deliver that bag")
  tab.click("Back to the post")
  expect tab.count(role(:dialog)) == 0
  tab.press("?")
  expect tab.count(role(:dialog)) == 1
}

test "on a phone, the help opens at its beginning" {
  tab = open_tab("/")
  tab.resize(360, 640)
  tab.click("How it works")
  wait(500ms)
  expect tab.bounding_box(css(".help h2")).y > 0
}

test "in any window, each dialog opens with its heading in view, and its button closes it" {
  set_time_limit(8m)
  tab = open_tab("/")
  for (width, height) in [(320, 568), (390, 800), (800, 390), (1366, 650), (1920, 1000)] {
    tab.resize(width, height)
    for (key, button) in [("?", "Back to the post"), ("r", "Done")] {
      tab.press(key)
      wait(500ms)
      (box, heading) = (tab.bounding_box(role(:dialog)), tab.bounding_box(css("dialog h2")))
      expect 0 <= box.y < heading.y < heading.y + heading.height < F64(height)
      tab.click(button)
      wait(500ms)
      expect tab.count(role(:dialog)) == 0
    }
  }
}

test "the routes can be changed without a pointer" {
  tab = open_tab("/")
  tab.press("r")
  expect tab.count(role(:checkbox)) == 15 and not tab.is_checked("Amber and Coral")
  expect tab.value("Delay between Coral and Erica") == "13"
  tab.click("Amber and Coral")
  tab.type("Delay between Amber and Coral", "17")
  expect tab.texts(css(".timetable .number"))[..2] == ["2 s", "17 s"]

  for other in ["Beryl", "Coral", "Delft", "Frost"] { tab.click("Amber and {other}") }
  expect not tab.is_checked("Amber and Delft") and tab.is_checked("Amber and Frost")
}

test "a bag finishes its leg on a route that the list has closed, and the route keeps its delay" {
  set_time_limit(8m)
  var scene = Scene(window: laptop)
  tab = copy scene.tab
  tab.press("r")
  tab.click("Amber and Delft")
  tab.click("Done")
  expect tab.count(css(".delay")) == 8 and not tab.texts(css(".delay")).has("5 s")

  scene.play(30)
  expect counts(tab)[delft] == "6 6 8 7 8 6"
  tab.press("r")
  tab.click("Amber and Delft")
  expect tab.value("Delay between Amber and Delft") == "5" and tab.texts(css(".delay")).has("5 s")
}

test "a passing message moves to the list of routes while that's open, and then back" {
  set_time_limit(8m)
  tab = open_paused(window: laptop)
  for key in ["d", "r"] { tab.press(key) }
  expect tab.texts(css(".message")) == [no_bag_message] and tab.count(css("dialog .message")) == 1
  expect tab.count(css(".guide li")) == 5

  tab.press("escape")
  expect tab.texts(css(".message")) == [no_bag_message] and tab.count(css(".guide .message")) == 1
  expect tab.count(css(".guide li")) == 0
}

test "while one dialog is open, no key opens another" {
  set_time_limit(2m)
  (key, heading) = each(("r", "Routes"), ("?", "How it works"), ("l", "Logbook"))
  tab = open_tab("/")
  tab.press(key)
  for other in ["r", "?", "l"].filter(other => other != key) { tab.press(other) }
  expect tab.texts(css("dialog h2")) == [heading]
}
