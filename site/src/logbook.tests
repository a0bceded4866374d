// The logbook as a learner meets it. Without a GPU the world stays at its opening scene.
import test_tabs { BrowserTab, css, open_tab, role, wait }
import ./looking { cards_read, clear_bags, count_at, open_world, play, point_at }
import ./world/world { World }

with test_tabs

// What each mark on the club's line stands for, from left to right.
fn line_of(tab: BrowserTab, club: Str, count: Int) -> List<Text> {
  List.filled_by(count, at => tab.name_of(css(".line[aria-label={club}] > :nth-child({at + 1})")))
}

test "the logbook opens by L or its button, and closes by Escape, L or its button" {
  tab = open_tab("/")
  for close in ["escape", "l"] {
    tab.press("l")
    expect tab.texts(css(".span")) == ["45 cards, from Amber 1 to Amber 8"]
    tab.press(close)
    expect tab.count(role(:dialog)) == 0
  }

  tab.click("Open the logbook")
  expect tab.texts(css(".name")) == ["Amber", "Beryl", "Coral", "Delft", "Erica", "Frost"]
  tab.click("Close the logbook")
  expect tab.count(role(:dialog)) == 0
}

test "holding L down opens the logbook once, or closes it once" {
  tab = open_tab("/")
  for dialogs in [1, 0] {
    tab.key_down("l")
    for _ in 0..3 {
      tab.key_repeat("l")
      expect tab.count(role(:dialog)) == dialogs
    }

    tab.key_up("l")
  }
}

test "Erica's line begins with what her mailbox did before the page opened" {
  tab = open_tab("/")
  tab.press("l")
  expect line_of(tab, "Erica", 10) == [
    "wrote Erica 1", "opened Amber 1", "held Delft 1", "opened Frost 1", "wrote Erica 2",
    "wrote Erica 3", "held Amber 2", "held Delft 2", "opened Coral 1", "opened Delft 1",
  ]

  expect tab.texts(css(".line[aria-label=Erica] .face"))[..10].join("") == "1111232211"
  expect tab.count(css(".stamp.face")) == 45 + 1  // One is in the legend.
}

test "no toast lies over the logbook" {
  tab = open_tab("/")
  tab.press("h")
  expect tab.count(css(".toast")) == 1
  tab.press("l")
  expect tab.count(css(".toast")) == 0
}

test "the wheel and the keys scroll it" {
  set_time_limit(2m)
  tab = open_tab("/")
  tab.press("l")
  tab.press("home")
  start = tab.bounding_box(css(".sheet")).x
  tab.scroll_by(css(".scroller"), 0, 300)
  expect (start - tab.bounding_box(css(".sheet")).x - 300).abs() <= 1
  tab.press("right")
  expect start - tab.bounding_box(css(".sheet")).x > 500
  tab.press("left")
  expect (start - tab.bounding_box(css(".sheet")).x - 300).abs() <= 2
  tab.press("end")
  sheet = tab.bounding_box(css(".sheet"))
  expect (sheet.x + sheet.width - 1280).abs() <= 1
}

// The page's words, and the colors of a grid of places on its chart.
fn sight(tab: BrowserTab) -> (Text, List<test_tabs.TestColor>) {
  looking.draw(tab)
  (
    tab.screen(),
    List.filled_by(240, k => tab.color_at(css("canvas"), F64(k % 20 * 48), F64(k / 20 * 50))),
  )
}

test "the world waits under the logbook, hears no keys, and then goes on as if it hadn't been open" {
  set_time_limit(8m)
  var sights = List<(Text, List<test_tabs.TestColor>)>()
  for looks_back in [false, true] {
    tab = open_world()
    tab.press("p")
    wait(2s)
    if looks_back {
      tab.press("l")
      wait(10s)
      for key in ["b", "p", "1", "s", "h", "r", "left", "up", "right", "down"] { tab.press(key) }
      tab.press("escape")
    }

    wait(2s)
    tab.click("Pause")
    sights.push(sight(tab))
    tab.close()
  }

  expect sights[0] == sights[1]
}

test "a world that was paused is still paused when the logbook closes" {
  set_time_limit(8m)
  tab = open_world()
  before = cards_read(tab)
  for key in ["l", "p", "l"] { tab.press(key) }
  wait(3s)
  expect cards_read(tab) == before and tab.is_visible("Play")
}

test "opening the logbook lets go of a bag in hand, unless that bag is pinned" {
  set_time_limit(8m)
  is_pinned = each(false, true)
  tab = open_world()
  var twin = World.under_way()
  bag = clear_bags(twin).first() else panic("some bags are in the open")
  point_at(tab, twin.place_of(bag))
  if is_pinned {
    tab.pointer_down()
    tab.pointer_up()
  }

  // The pointer stays down all the while.
  tab.pointer_down()
  tab.press("l")
  tab.point_at(role(:dialog), 100, 100)
  tab.press("l")
  play(tab, edit twin, 150)
  tab.pointer_up()
  expect (count_at(tab, bag.to, bag.card.id.writer) < bag.card.id.number) == is_pinned
  expect tab.is_visible(if is_pinned { "Let the bags go" } else { "Pin a bag" })
}
