// The logbook as a learner meets it. Without a GPU the world stays at its opening scene.
import test_tabs { BoundingBox, BrowserTab, TestColor, css, open_tab, role, wait }
import ./kit/logbook { chosen_title, is_in_view, line_of, mark }
import ./kit/names { beryl, delft, no_bag_message, verdict_on_erica_4 }
import ./kit/page {
  cards_read, count_at, draw, laptop, open_paused, smallest_phone, ticked_suggestions,
}
import ./kit/scene { Scene }
import ./kit/sight { shown }
import ./page/words
import ./world/world { World }

with test_tabs

test "the logbook opens by L or its button, and closes by Escape, L or its button" {
  tab = open_tab("/")
  for close in ["escape", "l"] {
    tab.press("l")
    expect tab.texts(css(".span")) == ["45 cards, from Amber 1 to Amber 8"]
    tab.press(close)
    expect tab.count(role(:dialog)) == 0
  }

  tab.click("Open the logbook")
  expect tab.texts(css(".name")) == ["Amber", "Beryl", "Coral", "Delft", "Erica", "Frost"]
  tab.click("Close the logbook")
  expect tab.count(role(:dialog)) == 0
}

test "holding L down opens the logbook once, or closes it once" {
  tab = open_tab("/")
  for dialogs in [1, 0] {
    tab.key_down("l")
    for _ in 0..3 {
      tab.key_repeat("l")
      expect tab.count(role(:dialog)) == dialogs
    }

    tab.key_up("l")
  }
}

test "Erica's line begins with what her mailbox did before the page opened" {
  tab = open_tab("/")
  tab.press("l")
  expect line_of(tab, "Erica")[..10] == [
    "wrote Erica 1", "opened Amber 1", "held Delft 1", "opened Frost 1", "wrote Erica 2",
    "wrote Erica 3", "held Amber 2", "held Delft 2", "opened Coral 1", "opened Delft 1",
  ]

  expect tab.texts(css(".line[aria-label=Erica] .face"))[..10].join("") == "1111232211"
  expect tab.count(css(".stamp.face")) == 45 + 1  // One is in the legend.
}

// test/hidden-message.sh checks that nothing shows through the logbook, which takes a screenshot.
test "no message lies over the logbook" {
  set_time_limit(8m)
  (window, key) = each((laptop, "d"), (smallest_phone, "h"))
  tab = open_paused(window: window)
  for press in [key, "r", "escape"] { tab.press(press) }
  expect tab.texts(css(".message")) == [no_bag_message]
  tab.press("l")
  expect tab.count(css("dialog")) == 1 and tab.count(css("dialog .message")) == 0

  // Only a popover can be in front of a modal dialog, so a message that's left is behind it.
  expect tab.count(css("dialog.logbook:modal")) == 1
  expect tab.count(css(".message:popover-open, :popover-open .message")) == 0
  logbook = tab.bounding_box(role(:dialog))
  for box in shown(tab, ".message") {
    expect is_within((box.x, box.y), logbook)
    expect is_within((box.x + box.width, box.y + box.height), logbook)
  }
}

test "the wheel and the keys scroll it" {
  set_time_limit(2m)
  tab = open_tab("/")
  tab.press("l")
  tab.press("home")
  start = tab.bounding_box(css(".sheet")).x
  tab.scroll_by(css(".scroller"), 0, 300)
  expect (start - tab.bounding_box(css(".sheet")).x - 300).abs() <= 1
  tab.press("right")
  expect start - tab.bounding_box(css(".sheet")).x > 500
  tab.press("left")
  expect (start - tab.bounding_box(css(".sheet")).x - 300).abs() <= 2
  tab.press("end")
  sheet = tab.bounding_box(css(".sheet"))
  expect (sheet.x + sheet.width - 1280).abs() <= 1
}

// The page's words, and the colors of a grid of places on its chart.
fn snapshot(tab: BrowserTab) -> (Text, List<TestColor>) {
  draw(tab)
  (
    tab.screen(),
    List.filled_by(240, k => tab.color_at(css("canvas"), F64(k % 20 * 48), F64(k / 20 * 50))),
  )
}

test "the world waits under the logbook, hears no keys, and then goes on as if it hadn't been open" {
  set_time_limit(8m)
  var snapshots = List<(Text, List<TestColor>)>()
  for looks_back in [false, true] {
    tab = open_paused()
    tab.press("p")
    wait(2s)
    if looks_back {
      tab.press("l")
      wait(10s)
      for key in ["b", "p", "1", "s", "h", "d", "r", "left", "up", "right", "down"] {
        tab.press(key)
      }

      tab.press("escape")
    }

    wait(2s)
    tab.click("Pause")
    snapshots.push(snapshot(tab))
    tab.close()
  }

  expect snapshots[0] == snapshots[1]
}

test "a world that was paused is still paused when the logbook closes" {
  set_time_limit(8m)
  tab = open_paused()
  before = cards_read(tab)
  for key in ["l", "p", "l"] { tab.press(key) }
  wait(3s)
  expect cards_read(tab) == before and tab.is_visible("Play")
}

test "opening the logbook lets go of a bag in hand, unless that bag is pinned" {
  set_time_limit(8m)
  is_pinned = each(false, true)
  var scene = Scene()
  (tab, bag) = (copy scene.tab, scene.clear_bag())
  if is_pinned { scene.tap(scene.twin.place_of(bag)) }

  // The pointer stays down all the while.
  scene.press_at(scene.twin.place_of(bag))
  tab.press("l")
  tab.point_at(role(:dialog), 100, 100)
  tab.press("l")
  scene.play(150)
  scene.let_go()
  expect (count_at(tab, bag.to, bag.card.id.writer) < bag.card.id.number) == is_pinned
  expect tab.is_visible(if is_pinned { "Let the bags go" } else { "Pin a bag" })
}

test "it opens at the postcard's card, with its counts, its key and its fates" {
  tab = open_tab("/")
  tab.press("l")
  expect tab.texts(css(".entry h3, .entry .count-row, .key"))
    == ["36 before, 0 after, 8 neither", "Beryl 7", "Beryl had seen 7 6 6 6 6 5"]
  expect tab.texts(css(".fates li")) == [
    "Amber: held for 3.3 s, until Delft 6 landed.",
    "Coral: opened as it landed.",
    "Delft: held, waiting for Amber 6 and Amber 7.",
    "Erica: on its way.",
    "Frost: on its way.",
  ]

  // Each card has one stamp.
  expect ["before", "after", "neither", "same"].map(order => tab.count(css(".{order} > .stamp")))
    == [36, 0, 8, 1]
  tab.press("n")
  expect chosen_title(tab) == "Coral 7"
}

fn middle(box: BoundingBox) -> (F64, F64) { (box.x + box.width / 2, box.y + box.height / 2) }

fn is_within(point: (F64, F64), box: BoundingBox) -> Bool {
  box.x <= point.0 <= box.x + box.width and box.y <= point.1 <= box.y + box.height
}

test "Beryl 7 is in view, with an arrow to each landing and a bar for as long as it was held" {
  set_time_limit(2m)
  tab = open_tab("/")
  tab.press("l")
  expect is_in_view(tab, mark("Beryl", "wrote Beryl 7"))
  written = tab.bounding_box(mark("Beryl", "wrote Beryl 7"))
  landings = [("Amber", "held"), ("Coral", "opened"), ("Delft", "held")].map(
    ((club, act)) => tab.bounding_box(mark(club, "{act} Beryl 7"))
  )
  (arrows, heads) = (tab.bounding_boxes(css(".arrow")), tab.bounding_boxes(css(".head")))
  expect arrows.size == 3
  for at, arrow in arrows {
    expect is_within((arrow.x, middle(written).1), written)
      and is_within(middle(heads[at]), landings[at])
    expect [arrow.y, arrow.y + arrow.height].any(y => (y - middle(written).1).abs() < 1)
  }

  [at_amber, at_delft] = tab.bounding_boxes(css(".bar")) else panic("two clubs have held it")
  expect is_within((at_amber.x, at_amber.y), landings[0])
    and is_within((at_delft.x, at_delft.y), landings[2])
  expect is_within(
    (at_amber.x + at_amber.width, at_amber.y),
    tab.bounding_box(mark("Amber", "opened Beryl 7")),
  )
  expect tab.bounding_boxes(css(".mark"))
    .all(box => box.x + box.width < at_delft.x + at_delft.width)
}

test "either mark of Delft 1 on Erica's line chooses it" {
  tab = open_tab("/")
  tab.press("l")
  tab.click(mark("Erica", "{each("held", "opened")} Delft 1"))
  expect chosen_title(tab) == "Delft 1"
    and tab.texts(css(".key")) == ["1 before, 36 after, 7 neither"]
  expect tab.texts(css(".fates li")).has("Erica: held for 7.0 s, until Coral 1 landed.")
}

test "N and Shift+N go through the cards as they were written, and keep each in view" {
  set_time_limit(4m)
  tab = open_tab("/")
  tab.press("l")
  tab.key_down("n")
  for _ in 0..20 { tab.key_repeat("n") }
  tab.key_up("n")

  var world = World(1), written = List<Text>()
  while written.size < 45 {
    for event in world.step(0.05) {
      if event.what is :wrote(card) { written.push(words.title(card.id)) }
    }
  }

  for title in reverse written {
    expect chosen_title(tab) == title and is_in_view(tab, role(:button, "wrote {title}"))
    tab.press("shift+n")
  }

  expect chosen_title(tab) == "Amber 1"
}

test "when Delft 7 is let go after 70 seconds, each card of its cascade has a mark, and names it" {
  set_time_limit(8m)
  tab = open_paused()
  for key in ["b", "p"] { tab.press(key) }
  wait(70s)
  tab.press("b")
  wait(5s)
  tab.press("l")

  line = line_of(tab, "Beryl")
  first = line.find("opened Delft 7") else panic("it has landed")
  waited = line[..first]
    .filter_map(name => name.strip_prefix("held ").map(title => "opened {title}"))
    .filter(name => not line[..first].has(name))
  cascade = line[first + 1..first + 1 + waited.size]
  expect 26 <= waited.size < 40 and cascade.sorted() == waited.sorted()
  for name in cascade {
    tab.click(mark("Beryl", name))
    expect tab.texts(css(".fates li")).any(
      fate => fate.starts_with("Beryl: held for ") and fate.ends_with(" s, until Delft 7 landed.")
    )
  }
}

test "a spare copy of Delft 7 is opened once, and the pinned one is thrown away later" {
  set_time_limit(8m)
  var scene = Scene()
  tab = copy scene.tab
  scene.toggle_pin()
  tab.press("p")
  scene.draw_line(delft, beryl)
  wait(15s)
  tab.press("b")
  wait(5s)
  tab.press("l")
  expect line_of(tab, "Beryl").filter(name => name.ends_with(" Delft 7"))
    == ["opened Delft 7", "threw away Delft 7"]
  tab.click("threw away Delft 7")
  opening = tab.bounding_box(mark("Beryl", "opened Delft 7"))
  expect tab.bounding_boxes(css(".head")).count(head => is_within(middle(head), opening)) == 1
}

fn compare(tab: BrowserTab, anchor: Str, second: Str) {
  if tab.is_checked("Compare") { tab.click("Compare") }
  tab.click("wrote {anchor}")
  tab.click("Compare")
  tab.click("wrote {second}")
}

test "Compare shows both rows of counts, and a verdict in place of the fates" {
  set_time_limit(2m)
  tab = open_tab("/")
  tab.press("l")
  for (anchor, second) in [("Beryl 7", "Amber 6"), ("Amber 6", "Beryl 7")] {
    compare(tab, anchor, second)
    expect tab.texts(css(".verdict")) == [
      "Amber 6 came before Beryl 7, whose writer had seen 7 from Amber. Beryl 7 landed first at Delft.",
    ]

    expect tab.count(css(".fates")) == 0 and tab.count(css(".arrow")) == 3 + 4
    expect tab.texts(css(".entry .short")) == ["5"]
  }

  compare(tab, "Erica 4", "Frost 3")
  expect tab.texts(css(".entry .count-row, .verdict"))
    == ["Erica 4 2 1 1 1 3 2", "Frost 3 2 1 1 1 3 2", verdict_on_erica_4]
  expect tab.texts(css(".entry .short")) == ["2", "3"]

  compare(tab, "Coral 7", "Beryl 7")
  expect tab.texts(css(".entry .count-row, .verdict")) == [
    "Coral 7 6 6 6 6 6 4",
    "Beryl 7 7 6 6 6 6 5",
    "Neither came before the other. Coral had seen 6 from Beryl, and Beryl had seen 6 from Coral. Coral 7 was first at Coral. Beryl 7 was first at Amber and Beryl.",
  ]
}

test "the anchored card has its fates and keeps the key, and switching Compare off goes back to it" {
  set_time_limit(2m)
  tab = open_tab("/")
  tab.press("l")
  tab.key_down("c")
  tab.key_repeat("c")
  tab.key_up("c")
  tab.click("wrote Amber 1")
  expect tab.is_checked("Compare") and chosen_title(tab) == "Beryl 7 and Amber 1"
  expect tab.texts(css(".against b, .key")) == ["Beryl 7:", "36 before, 0 after, 8 neither"]

  tab.click("wrote Beryl 7")
  expect tab.count(css(".verdict")) == 0 and tab.count(css(".fates li")) == 5
  expect tab.is_checked("Compare") and tab.count(css(".arrow")) == 3

  tab.click("wrote Amber 1")
  tab.press("c")
  expect not tab.is_checked("Compare") and chosen_title(tab) == "Beryl 7"
  expect tab.count(css(".verdict")) == 0 and is_in_view(tab, role(:button, "wrote Beryl 7"))
}

test "the fifth suggestion is ticked by a verdict, and by nothing less" {
  set_time_limit(8m)
  tab = open_paused()
  for key in ["l", "n", "c", "l"] { tab.press(key) }
  expect tab.count(css(".guide li")) == 5 and ticked_suggestions(tab).is_empty()
  for key in ["l", "c"] { tab.press(key) }
  tab.click("wrote Coral 7")
  tab.press("l")
  expect ticked_suggestions(tab) == ["Compare two cards in the logbook"]
}
