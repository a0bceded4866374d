// Whatever the pointer can do or find out, the keyboard can too.
import shading { vec2 }
import test_tabs { css, open_tab }
import ./kit/names { amber, beryl, delft, full_mailbox_notice, heading_for }
import ./kit/page {
  count_at, counts, draw, laptop, open_paused, postcard_heading, step_to, ticked_suggestions,
}
import ./kit/scene { Scene }
import ./rules/clubs { all_clubs }
import ./world/spotlight { Spotlight }
import ./world/targets { Target }
import ./world/world { World }

with test_tabs

test "everything that the page suggests can be tried with the keyboard" {
  set_time_limit(8m)
  tab = open_paused()
  for key in ["b", "left", "r"] { tab.press(key) }
  tab.press_in("Amber and Coral", "space")
  tab.press_in("Delay between Amber and Coral", "right")
  for key in ["escape", "l", "c", "n", "l"] { tab.press(key) }
  expect tab.count(css(".guide li")) == 5 and ticked_suggestions(tab).size == 5
}

// The postcard's heading when the pointer is on this.
fn heading_at(target: Target, world: World) -> Text {
  var spotlight = Spotlight(world)
  spotlight.point_at(world, target)
  subject = spotlight.subject else panic("it was pointed at")
  heading_for(subject.card.id, subject.reader)
}

test "N comes round to every bag and card that can be pointed at, and Shift goes back" {
  set_time_limit(8m)
  (tab, twin) = (open_paused(), World.under_way())
  bags = twin.post.bags.map(bag => Target.bag(bag.number))
  cards = twin.clubhouses.flat_map(
    clubhouse => clubhouse.orbit.satellites.map(one => Target.card(clubhouse.club, one.card.id))
  )

  expected = (bags + cards).map(target => heading_at(target, twin))
  var seen = List<Text>()
  for _ in expected {
    tab.press("n")
    seen.push(postcard_heading(tab))
  }

  expect seen.sorted() == expected.sorted()
  for earlier in reverse seen {
    expect postcard_heading(tab) == earlier
    tab.press("shift+n")
  }
}

test "H pins the bags that are chosen, and frees them one at a time" {
  set_time_limit(8m)
  var scene = Scene()
  bags = scene.clear_bags()
  kept = bags[0]
  freed = bags.first_where(bag => bag.to != kept.to) else panic("not all go to one club")
  for bag in [kept, freed, freed] {
    step_to(scene.tab, heading_at(:bag(bag.number), scene.twin))
    scene.tab.press("h")
  }

  scene.play(150)
  expect count_at(scene.tab, kept.to, kept.card.id.writer) == kept.card.id.number - 1
  expect count_at(scene.tab, freed.to, freed.card.id.writer) >= freed.card.id.number
}

test "one press of B takes out both of the pins that H has put in" {
  set_time_limit(8m)
  var scene = Scene(window: laptop)
  scene.pin("Amber 6, to Delft")
  scene.pin("Delft 7, to Beryl")
  scene.play(200)
  expect counts(scene.tab)[beryl] == "9 10 8 6 8 7" and counts(scene.tab)[delft] == "5 5 6 9 7 6"

  scene.toggle_pin()
  expect scene.tab.is_visible("Pin a bag")
  scene.play(100)
  expect counts(scene.tab)[beryl] == "12 11 11 9 10 9"
  expect counts(scene.tab)[delft] == "12 11 11 10 12 10"
}

test "each club writes when its number is pressed" {
  set_time_limit(8m)
  var scene = Scene()
  for club in all_clubs {
    before = count_at(scene.tab, club, club)
    scene.tab.press("{club + 1}")
    scene.twin.greet(club)
    scene.play(10)
    expect count_at(scene.tab, club, club) > before
    for other in all_clubs {
      expect count_at(scene.tab, other, other) == scene.twin.post.ledger.counts[other]
    }
  }
}

test "a club that's asked three times while a mailbox is full writes once, when the post goes on" {
  set_time_limit(8m)
  var scene = Scene(window: laptop)
  scene.toggle_pin()
  scene.play(700)
  for _ in 0..3 { scene.tab.press("1") }
  scene.play(50)
  expect scene.tab.is_visible(full_mailbox_notice)
  expect counts(scene.tab)[amber] == "14 12 15 14 14 13"

  scene.toggle_pin()
  scene.play(50)
  expect count_at(scene.tab, amber, amber) == 15
  scene.tab.press("l")
  scene.tab.click("wrote Amber 15")
  expect scene.tab.texts(css(".entry q")) == ["Wish you were here!"]
}

test "the arrows move the squall, for as long as they're held, and keep it in view" {
  set_time_limit(8m)
  scene = Scene()
  (tab, chart) = (scene.tab, scene.layout.chart)
  for (keys, cloud) in [
    (["left", "up"], chart.from_window(vec2(0, 0)) + vec2(80, 30)),
    (["right", "down"], chart.from_window(vec2(1, 1)) - vec2(100, 230)),
  ] {
    draw(tab)
    expect scene.color_at(cloud).r < 60
    for key in keys {
      tab.key_down(key)
      for _ in 0..50 { tab.key_repeat(key) }
      tab.key_up(key)
    }

    draw(tab)
    expect scene.color_at(cloud).r > 70
  }
}

test "a bag stays pinned if B is held down for a moment" {
  tab = open_tab("/")
  tab.key_down("b")
  tab.key_repeat("b")
  tab.key_up("b")
  expect tab.is_visible("Let the bags go")
}

test "each key that switches something does so once, however long it's held down" {
  key = each("p", "s", "b", "m")
  tab = open_tab("/")
  before = tab.screen()
  tab.key_down(key)
  after = tab.screen()
  expect after != before
  for _ in 0..3 {
    tab.key_repeat(key)
    expect tab.screen() == after
  }
}
