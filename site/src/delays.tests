// Where the routes' delays are written, as Chromium lays them out.
import shading { vec2 }
import test_tabs { BoundingBox, css }
import ./kit/page { laptop, sideways_phone, small_laptop, smallest_phone }
import ./kit/scene { Scene }

with test_tabs

// The box around a pinned bag's number takes in three digits, wherever the sack swings.
fn expect_numbers_clear(scene: Scene) {
  size = (vec2(24, 14) * scene.layout.scale()).to_f64()
  pinned = scene.twin.post.bags.filter(bag => scene.twin.holds.stops(bag.number)).map(bag => {
    at = scene.layout.pixel_of(scene.twin.place_of(bag) - vec2(12, 5)).to_f64()
    BoundingBox { x: at.x, y: at.y, width: size.x, height: size.y }
  })

  numbers = pinned + scene.tab.bounding_boxes(css(".club"))
  for delay in scene.tab.bounding_boxes(css(".delay")) {
    expect numbers.first_where(number => number.overlaps(delay)) is none
  }
}

test "a delay keeps off a pinned bag's number, and goes back to its buoy once the bag has gone" {
  set_time_limit(8m)
  var scene = Scene(window: laptop)
  before = scene.tab.bounding_boxes(css(".delay"))
  scene.toggle_pin()
  expect_numbers_clear(scene)

  // Only the "3 s" between Beryl and Coral has moved.
  during = scene.tab.bounding_boxes(css(".delay"))
  expect during.size == 9 and during[0] == before[0] and during[2..] == before[2..]

  scene.toggle_pin()
  scene.play(10)
  expect scene.tab.bounding_boxes(css(".delay")) == before
    and scene.tab.texts(css(".delay"))[1] == "3 s"
}

test "on the smallest phone, no delay touches a club's name or counts" {
  set_time_limit(8m)
  scene = Scene(window: smallest_phone)
  expect_numbers_clear(scene)
  expect scene.tab.count(css(".delay")) == 9
}

test "in any window, however the routes are pulled, no delay is on a club's or a pinned bag's number" {
  set_time_limit(8m)
  var scene = Scene()
  for round in 0..4 {
    scene.tab.press("r")
    for at, route in copy scene.twin.network.routes {
      scene.set_delay(route.ends, 2 + (at * 5 + round * 7) % 23)
    }

    scene.tab.press("escape")
    scene.play(30)
    scene.toggle_pin()
    for window in [smallest_phone, (390, 760), (500, 568), sideways_phone, laptop, small_laptop] {
      scene.resize(window)
      expect_numbers_clear(scene)
    }

    scene.toggle_pin()
  }
}
