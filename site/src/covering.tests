// What covers what on the chart, as Chromium lays it out: first the words and the clubs, then the
// held cards, the routes and their delays, and last the passing messages.
import shading { Vec2, vec2 }
import test_tabs { BoundingBox, css, wait }
import ./kit/colors { brightness }
import ./kit/names {
  amber, beryl, coral, delft, erica, frost, full_mailbox_notice, heading_for, last_route_message,
  no_bag_message,
}
import ./kit/page {
  draw, laptop, open_paused, phones_and_laptop, postcard_heading, sideways_phone, small_laptop,
  smallest_phone,
}
import ./kit/scene { Scene }
import ./kit/sight {
  Sighting, expect_all_in_sight, expect_all_in_sight_in_any_window, fill_a_mailbox, shown,
  words_shown,
}
import ./rules/clubs { Club }
import ./rules/routes { Pair }

with test_tabs

test "on a phone or a desk, the words are clear of each other and the clubs, which don't move for them" {
  set_time_limit(8m)
  tab = open_paused()
  windows = phones_and_laptop.list() + [(360, 640), (390, 800), (768, 1024), (800, 390), (900, 900)]
  var before = List<Sighting>()
  for window in windows {
    expect_all_in_sight(tab, window)
    before.push(Sighting(tab, window))
  }

  fill_a_mailbox(tab)
  for at, window in windows {
    expect_all_in_sight(tab, window)
    for club, place in Sighting(tab, window).mailboxes {
      expect (place - before[at].mailboxes[club]).length() < 0.1
    }
  }
}

// A touch screen has larger buttons.
test "in any window, with the most words, all is in sight and things give way in their order" {
  set_time_limit(8m)
  tab = open_paused(has_touch_screen: each(false, true))
  fill_a_mailbox(tab)
  expect_all_in_sight_in_any_window(tab)
}

// The box that a frame would take up around this place.
fn frame_at(scene: Scene, place: Vec2) -> BoundingBox {
  (low, size) = (scene.layout.pixel_of(place - vec2(26, 22)), vec2(52, 44) * scene.layout.scale())
  BoundingBox { x: F64(low.x), y: F64(low.y), width: F64(size.x), height: F64(size.y) }
}

fn expect_uncovered(scene: Scene, boxes: [BoundingBox]) {
  for cover in words_shown(scene.tab) {
    expect (cover, boxes.first_where(box => box.overlaps(cover))) == (cover, none)
  }
}

fn cards_at(scene: Scene, club: Club) -> List<Vec2> {
  scene.twin.clubhouses[club].orbit.satellites.map(
    satellite => scene.mailbox(club) + satellite.offset()
  )
}

// Pins a card on its way to a club, and plays until that club's mailbox is full.
fn pile_up(edit scene: Scene, heading: Str, club: Club) {
  scene.pin(heading)
  scene.play(700)
  expect scene.tab.is_visible(full_mailbox_notice) and cards_at(scene, club).size >= 26
}

test "on a sideways phone, Coral's held cards are clear of the buttons, and the topmost can be tapped" {
  set_time_limit(8m)
  var scene = Scene(window: sideways_phone, pointer: :finger)
  pile_up(edit scene, "Erica 8, to Coral", coral)
  expect_uncovered(scene, cards_at(scene, coral).map(place => frame_at(scene, place)))

  topmost = scene.twin.clubhouses[coral].orbit.satellites.min_by(satellite => satellite.offset().y)
    else panic("Coral holds some")
  place = scene.mailbox(coral) + topmost.offset()
  scene.tap(place)
  expect postcard_heading(scene.tab) == heading_for(topmost.card.id, coral)
  expect scene.tab.is_visible("Speed 1×") and scene.tab.is_visible("Let the bags go")

  draw(scene.tab)
  for side in [vec2(-17, 0), vec2(17, 0)] {
    arm = [16, 18, 20].map(y => scene.color_at(place + side - vec2(0, F32(y))))
    expect arm.any(color => brightness(color) > 235)
  }
}

test "on the smallest phone, Amber's held cards are clear of the notice of a full mailbox" {
  set_time_limit(8m)
  var scene = Scene(window: smallest_phone, pointer: :finger)
  pile_up(edit scene, "Delft 7, to Amber", amber)
  expect_uncovered(scene, cards_at(scene, amber).map(place => frame_at(scene, place)))
}

test "a route that the list has slowed to 24 seconds keeps its buoy, delay and bags in sight" {
  set_time_limit(8m)
  (window, slowed) = each(
    (
      laptop,
      [
        Pair { low: delft, high: erica },
        Pair { low: amber, high: frost },
        Pair { low: amber, high: beryl },
      ].list(),
    ),
    (sideways_phone, [Pair { low: coral, high: delft }].list()),
  )

  var scene = Scene(window: window)
  scene.tab.press("r")
  for ends in slowed { scene.set_delay(ends, 24) }
  scene.tab.press("escape")
  scene.play(200)
  draw(scene.tab)
  expect scene.tab.count(css(".delay", text: "24 s")) == slowed.size
  expect_uncovered(scene, scene.tab.bounding_boxes(css(".delay")))
  for route in scene.twin.network.routes.filter(route => slowed.has(route.ends)) {
    buoy = scene.layout.chart.arc(route).at(0.5)
    bags = scene.twin.post.bags.filter(bag => scene.twin.route_of(bag).ends == route.ends)
    expect bags.size >= 3 and brightness(scene.color_at(buoy)) > 120
    places = [buoy] + bags.map(bag => scene.twin.place_of(bag))
    expect_uncovered(scene, places.map(place => frame_at(scene, place)))
  }
}

// The box around a pinned bag's number takes in three digits, wherever the sack swings.
fn expect_numbers_clear(scene: Scene) {
  size = (vec2(24, 14) * scene.layout.scale()).to_f64()
  pinned = scene.twin.post.bags.filter(bag => scene.twin.holds.stops(bag.number)).map(bag => {
    at = scene.layout.pixel_of(scene.twin.place_of(bag) - vec2(12, 5)).to_f64()
    BoundingBox { x: at.x, y: at.y, width: size.x, height: size.y }
  })

  numbers = pinned + scene.tab.bounding_boxes(css(".club"))
  for delay in scene.tab.bounding_boxes(css(".delay")) {
    expect numbers.first_where(number => number.overlaps(delay)) is none
  }
}

test "a delay keeps off a pinned bag's number, and goes back to its buoy once the bag has gone" {
  set_time_limit(8m)
  var scene = Scene(window: laptop)
  before = scene.tab.bounding_boxes(css(".delay"))
  scene.toggle_pin()
  expect_numbers_clear(scene)

  // Only the "3 s" between Beryl and Coral has moved.
  during = scene.tab.bounding_boxes(css(".delay"))
  expect during.size == 9 and during[0] == before[0] and during[2..] == before[2..]

  scene.toggle_pin()
  scene.play(10)
  expect scene.tab.bounding_boxes(css(".delay")) == before
    and scene.tab.texts(css(".delay"))[1] == "3 s"
}

test "on the smallest phone, no delay touches a club's name or counts" {
  set_time_limit(8m)
  scene = Scene(window: smallest_phone)
  expect_numbers_clear(scene)
  expect scene.tab.count(css(".delay")) == 9
}

test "in any window, however the routes are pulled, no delay is on a club's or a pinned bag's number" {
  set_time_limit(8m)
  var scene = Scene()
  for round in 0..4 {
    scene.tab.press("r")
    for at, route in copy scene.twin.network.routes {
      scene.set_delay(route.ends, 2 + (at * 5 + round * 7) % 23)
    }

    scene.tab.press("escape")
    scene.play(30)
    scene.toggle_pin()
    for window in [smallest_phone, (390, 760), (500, 568), sideways_phone, laptop, small_laptop] {
      scene.resize(window)
      expect_numbers_clear(scene)
    }

    scene.toggle_pin()
  }
}

// The message and the notice each take one more line below a certain width.
test "in any window, a passing message is clear of the other words, the clubs and their cards" {
  set_time_limit(8m)
  tab = open_paused(has_touch_screen: true)
  fill_a_mailbox(tab)
  for window in [
    (320, 568), (330, 640), (349, 568), (350, 568), (360, 640), (434, 568), (435, 568), (483, 568),
    (619, 568), (667, 360), (667, 451), (960, 360), (960, 600), (768, 1300), (1280, 800),
    (2400, 1300),
  ] {
    tab.press("d")
    expect_all_in_sight(tab, window)
    expect shown(tab, ".message").size == 1 and tab.is_visible(full_mailbox_notice)
  }
}

test "D says once that the card isn't in a bag, and hides neither the postcard nor a club" {
  set_time_limit(8m)
  window = each(laptop, sideways_phone, smallest_phone)
  tab = open_paused(window: window)
  suggestions = shown(tab, ".guide li")
  for _ in 0..3 {
    tab.press("d")
    wait(1s)
  }

  expect tab.is_visible(no_bag_message) and shown(tab, ".message").size == 1
  message = tab.bounding_box(css(".message"))
  expect not shown(tab, ".postcard, .club").any(box => box.overlaps(message))
  expect_all_in_sight(tab, window)

  // It stays for five seconds after the last press.
  wait(3500ms)
  expect tab.is_visible(no_bag_message)
  wait(1s)
  expect not tab.is_visible(no_bag_message) and shown(tab, ".guide li") == suggestions
}

test "that a route has to stay can be read, once, while the list of routes is open" {
  set_time_limit(8m)
  (width, height) = each(smallest_phone, sideways_phone, laptop)
  tab = open_paused(window: (width, height))
  for key in ["d", "r"] { tab.press(key) }
  for other in ["Beryl", "Delft", "Frost"] { tab.click("Amber and {other}") }
  wait(500ms)
  expect tab.is_checked("Amber and Frost") and shown(tab, ".message").size == 1
  expect tab.is_visible(last_route_message)

  // Only what's inside the list can be in front of it.
  box = tab.bounding_box(css("dialog .message"))
  expect box.x >= 0 and box.x + box.width <= F64(width)
  expect box.y >= 0 and box.y + box.height <= F64(height)
}
