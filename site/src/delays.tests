// Where the routes' delays are written, as Chromium lays them out.
import shading { vec2 }
import test_tabs { BoundingBox, BrowserTab, css, wait }
import ./livery
import ./looking { open_world, play }
import ./page/delays as page_delays
import ./page/layout { Layout }
import ./world/world { World }

with test_tabs

// Resizes the page and its twin.
fn resize(tab: BrowserTab, edit twin: World, width: Int, height: Int) -> Layout {
  tab.resize(width, height)
  wait(200ms)
  seen = Layout(vec2(F32(width), F32(height)))
  twin.resize(seen.chart)
  seen
}

// The box around a pinned bag's number takes in three digits, wherever the sack swings.
fn expect_numbers_clear(tab: BrowserTab, twin: World, seen: Layout) {
  pinned = twin.post.bags.filter(bag => twin.holds.stops(bag.number)).map(bag => {
    at = seen.pixel_of(twin.place_of(bag) - vec2(12, 5)).to_f64()
    BoundingBox { x: at.x, y: at.y, width: F64(24 * seen.scale()), height: F64(14 * seen.scale()) }
  })

  numbers = pinned + tab.bounding_boxes(css(".club"))
  for delay in tab.bounding_boxes(css(".delay")) {
    expect numbers.first_where(number => number.overlaps(delay)) is none
  }
}

test "a delay keeps off a pinned bag's number, and goes back to its buoy once the bag has gone" {
  set_time_limit(8m)
  tab = open_world()
  var twin = World.under_way()
  seen = resize(tab, edit twin, 1280, 800)
  before = tab.bounding_boxes(css(".delay"))
  tab.press("b")
  twin.toggle_pin()
  expect_numbers_clear(tab, twin, seen)

  // Only the "3 s" between Beryl and Coral has moved.
  during = tab.bounding_boxes(css(".delay"))
  expect during.size == 9 and during[0] == before[0] and during[2..] == before[2..]

  tab.press("b")
  twin.toggle_pin()
  play(tab, edit twin, 10)
  expect tab.bounding_boxes(css(".delay")) == before and tab.texts(css(".delay"))[1] == "3 s"
}

test "on the smallest phone, no delay touches a club's name or counts" {
  set_time_limit(8m)
  tab = open_world()
  var twin = World.under_way()
  seen = resize(tab, edit twin, 320, 568)
  expect_numbers_clear(tab, twin, seen)
  expect tab.count(css(".delay")) == 9
}

test "in any window, however the routes are pulled, no delay is on a club's or a pinned bag's number" {
  set_time_limit(8m)
  tab = open_world()
  var twin = World.under_way()
  for round in 0..4 {
    tab.press("r")
    for at, route in copy twin.network.routes {
      seconds = 2 + (at * 5 + round * 7) % 23
      tab.type(
        "Delay between {livery.name(route.ends.low)} and {livery.name(route.ends.high)}",
        "{seconds}",
      )
      page_delays.set(edit twin, route.ends, F32(seconds), Layout(vec2(960, 600)))
    }

    tab.press("escape")
    play(tab, edit twin, 30)
    tab.press("b")
    twin.toggle_pin()
    for (width, height) in [
      (320, 568), (390, 760), (500, 568), (667, 375), (1280, 800), (960, 600),
    ] {
      seen = resize(tab, edit twin, width, height)
      expect_numbers_clear(tab, twin, seen)
    }

    tab.press("b")
    twin.toggle_pin()
  }
}
