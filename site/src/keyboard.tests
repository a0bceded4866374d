// Whatever the pointer can do or find out, the keyboard can too.
import shading { vec2 }
import test_tabs { BrowserTab, css }
import ./kit/names { heading_for }
import ./looking { clear_bags, color_at, count_at, draw, layout, open_world, play }
import ./rules/clubs { all_clubs }
import ./world/spotlight { Spotlight }
import ./world/targets { Target }
import ./world/world { World }

with test_tabs

test "everything that the page suggests can be tried with the keyboard" {
  set_time_limit(8m)
  tab = open_world()
  for key in ["b", "left", "r"] { tab.press(key) }
  tab.press_in("Amber and Coral", "space")
  tab.press_in("Delay between Amber and Coral", "right")
  for key in ["escape", "l", "c", "n", "l"] { tab.press(key) }
  expect tab.count(css(".guide li")) == 5 and tab.count(css(".guide .done")) == 5
}

// The postcard's heading when the pointer is on this.
fn heading_at(target: Target, world: World) -> Text {
  var spotlight = Spotlight(world)
  spotlight.point_at(world, target)
  subject = spotlight.subject else panic("it was pointed at")
  heading_for(subject.card.id, subject.reader)
}

fn heading(tab: BrowserTab) -> Text { tab.texts(css(".postcard h2"))[0] }

test "N comes round to every bag and card that can be pointed at, and Shift goes back" {
  set_time_limit(8m)
  (tab, twin) = (open_world(), World.under_way())
  bags = twin.post.bags.map(bag => Target.bag(bag.number))
  cards = twin.clubhouses.flat_map(
    clubhouse => clubhouse.orbit.satellites.map(one => Target.card(clubhouse.club, one.card.id))
  )

  expected = (bags + cards).map(target => heading_at(target, twin))
  var seen = List<Text>()
  for _ in expected {
    tab.press("n")
    seen.push(heading(tab))
  }

  expect seen.sorted() == expected.sorted()
  for earlier in reverse seen {
    expect heading(tab) == earlier
    tab.press("shift+n")
  }
}

pub fn step_to(tab: BrowserTab, wanted: Str) {
  for _ in 0..100 {
    if heading(tab) != wanted { tab.press("n") }
  }

  expect heading(tab) == wanted
}

test "H pins the bags that are chosen, and frees them one at a time" {
  set_time_limit(8m)
  tab = open_world()
  var twin = World.under_way()
  bags = copy clear_bags(twin)
  kept = bags[0]
  freed = bags.first_where(bag => bag.to != kept.to) else panic("not all go to one club")
  for bag in [kept, freed, freed] {
    step_to(tab, heading_at(:bag(bag.number), twin))
    tab.press("h")
  }

  twin.holds.pin(kept.number)
  play(tab, edit twin, 150)
  expect count_at(tab, kept.to, kept.card.id.writer) == kept.card.id.number - 1
  expect count_at(tab, freed.to, freed.card.id.writer) >= freed.card.id.number
}

test "each club writes when its number is pressed" {
  set_time_limit(8m)
  tab = open_world()
  var twin = World.under_way()
  for club in all_clubs {
    before = count_at(tab, club, club)
    tab.press("{club + 1}")
    twin.greet(club)
    play(tab, edit twin, 10)
    expect count_at(tab, club, club) > before
    for other in all_clubs {
      expect count_at(tab, other, other) == twin.post.ledger.counts[other]
    }
  }
}

test "the arrows move the squall, for as long as they're held, and keep it in view" {
  set_time_limit(8m)
  tab = open_world()
  for (keys, cloud) in [
    (["left", "up"], layout.from_window(vec2(0, 0)) + vec2(80, 30)),
    (["right", "down"], layout.from_window(vec2(1, 1)) - vec2(100, 230)),
  ] {
    draw(tab)
    expect color_at(tab, cloud).r < 60
    for key in keys {
      tab.key_down(key)
      for _ in 0..50 { tab.key_repeat(key) }
      tab.key_up(key)
    }

    draw(tab)
    expect color_at(tab, cloud).r > 70
  }
}
