// What the mouse and a finger do on the chart. delivering.tests has the drops on clubs.
import shading { vec2 }
import test_tabs { becomes_true, css, wait }
import ./kit/colors { brightness, owner }
import ./kit/names { amber, beryl, coral, delft, erica, frost, last_route_message }
import ./kit/page {
  count_at, draw, open_paused, phones_and_laptop, postcard_heading, ticked_suggestions,
}
import ./kit/scene { Scene }
import ./kit/sight { Sighting }
import ./rules/card { CardId }

with test_tabs

test "a bag that's held stays in the hand, and its addressee reads nothing more from its writer" {
  set_time_limit(8m)
  var scene = Scene()
  bag = scene.clear_bag()
  (writer, corner) = (bag.card.id.writer, vec2(-520, -220))
  scene.press_at(scene.twin.place_of(bag))
  scene.move_to(corner)
  scene.play(150)
  draw(scene.tab)
  expect owner(scene.color_at(corner + vec2(8, 3))) == writer
  expect owner(scene.color_at(corner + vec2(-41, -16))) == writer
  expect count_at(scene.tab, bag.to, writer) == bag.card.id.number - 1

  scene.let_go()
  scene.tab.press("p")
  expect becomes_true(
    15s,
    () => scene.tab.count(css(".tally")) > 0 and scene.tab.texts(css(".tally")).has("8 opened"),
  )
  scene.tab.press("p")
  record =
    scene.tab.texts(css(".record b"))[0].cut(' ').0.to_int() else panic("it begins with a number")
  expect record >= 8 and ticked_suggestions(scene.tab) == ["Hold a bag back, or tap to pin it"]
  draw(scene.tab)
  expect owner(scene.color_at(corner + vec2(8, 3))) is none
  expect count_at(scene.tab, bag.to, writer) > bag.card.id.number
}

test "a finger keeps its bag while another comes and goes, and drops it if it's interrupted" {
  set_time_limit(8m)
  var scene = Scene()
  bag = scene.clear_bag()
  writer = bag.card.id.writer
  scene.touch(scene.twin.place_of(bag), 1)
  scene.play(10)
  scene.touch(vec2(-520, -220), 2)
  scene.tab.finger_up(finger: 2)
  scene.play(150)
  expect count_at(scene.tab, bag.to, writer) == bag.card.id.number - 1

  scene.tab.cancel_touch()
  scene.play(150)
  expect count_at(scene.tab, bag.to, writer) > bag.card.id.number
}

test "on a phone, a tap pins a bag even if the finger slips a little" {
  set_time_limit(8m)
  scene = Scene(window: (360, 640), pointer: :finger)
  (place, six_pixels) = (scene.twin.place_of(scene.clear_bag()), vec2(6 / scene.layout.scale(), 0))
  scene.drag(place, place + six_pixels)
  expect scene.tab.is_visible("Let the bags go")
}

test "on small phones, Erica's mailbox is drawn above her name, and a tap on it has her write" {
  set_time_limit(8m)
  window = each(phones_and_laptop)
  tab = open_paused(window: window)
  draw(tab)
  sighting = Sighting(tab, window)
  enamel = (sighting.mailboxes[erica] + vec2(3, 10) * sighting.scale).to_f64()
  expect owner(tab.color_at(css("canvas"), enamel.x, enamel.y)) == erica

  // Left alone, nobody writes in the first half second.
  tab.finger_down(css("canvas"), enamel.x, enamel.y)
  tab.finger_up()
  before = count_at(tab, erica, erica)
  tab.press("p")
  wait(100ms)
  expect count_at(tab, erica, erica) == before + 1
}

test "a drag between two clubs draws a route, which can be stretched and closed again" {
  set_time_limit(8m)
  var scene = Scene()
  (from, to) = (scene.mailbox(beryl), scene.mailbox(delft))
  scene.press_at(from)
  scene.move_to(to)
  draw(scene.tab)
  expect owner(scene.color_at(from.mix(to, 0.7))) == amber  // The line is gold.
  scene.let_go()
  expect scene.tab.texts(css(".delay"))[9] == "2 s"

  // It's pulled 20 to one side when it's new, and 115 the other way makes 8 seconds.
  across = (to - from).normalize_or_zero().perpendicular()
  scene.drag(from.mix(to, 0.5) + across * 20, from.mix(to, 0.5) - across * 115)
  expect scene.tab.texts(css(".delay"))[9] == "8 s"

  scene.drag(to, from)
  expect scene.tab.count(css(".delay")) == 9
  for other in [beryl, delft, frost] { scene.draw_line(amber, other) }
  expect scene.tab.count(css(".delay")) == 7
  expect scene.tab.is_visible(last_route_message)
}

test "the squall's cloud is drawn where it is, and where it's dragged to" {
  set_time_limit(8m)
  scene = Scene()
  (cloud, corner) =
    (scene.twin.squall.place(scene.layout.chart) + vec2(-10, -100), vec2(-500, -230))
  draw(scene.tab)
  expect scene.color_at(cloud).r > 70 and scene.color_at(corner).r < 40
  scene.press_at(cloud + vec2(0, 15))
  scene.move_to(corner + vec2(0, 15))
  draw(scene.tab)
  expect scene.color_at(corner).r > 70
}

test "a card that's pointed at is framed, and shown with its counts and what it's waiting for" {
  set_time_limit(8m)
  scene = Scene()

  // Delft holds Beryl's sixth card, which was written after Amber's sixth. That's still in a bag.
  satellite = scene.twin.clubhouses[delft].orbit.satellites[0]
  place = scene.mailbox(delft) + satellite.offset()
  scene.move_to(place)
  draw(scene.tab)
  expect postcard_heading(scene.tab) == "Beryl 6, to Delft"
  counts = satellite.card.counts.map(count => "{count}").join(" ")
  expect scene.tab.texts(css(".count-row"))
    == ["Beryl had seen {counts}", "Delft has seen 5 5 6 7 7 6"]
  expect scene.tab.texts(css(".count-row > :nth-child(2) .short")) == ["5"]
    and scene.tab.count(css(".short")) == 1
  expect scene.tab.texts(css(".fate")) == ["Held, waiting for Amber 6."]
  expect owner(scene.color_at(place + vec2(1, 10))) == amber  // This is its one seal.
  expect [-1, 0, 1].any(k => brightness(scene.color_at(place - vec2(19, 18 + F32(k)))) > 190)

  scene.tab.press("p")
  expect becomes_true(
    30s,
    () => scene.tab.texts(css(".fate")) == ["Opened, after all that came before it."],
  )
  expect scene.tab.count(css(".short")) == 0 and postcard_heading(scene.tab) == "Beryl 6, to Delft"
}

test "the postcard says which of the cards that it needs have come, but are held too" {
  set_time_limit(8m)
  scene = Scene()
  expect scene.tab.texts(css(".postcard h2, .fate")) == [
    "Beryl 7, to Delft",
    "Held, waiting for Amber 6 and Amber 7. Beryl 6 has come, but is held too.",
  ]

  coral_8 = scene.twin.clubhouses[delft].orbit.satellites.first_where(
    one => one.card.id == CardId { writer: coral, number: 8 }
  ) else panic("Delft holds it")
  scene.move_to(scene.mailbox(delft) + coral_8.offset())
  expect scene.tab.texts(css(".count-row"))
    == ["Coral had seen 6 6 7 6 6 4", "Delft has seen 5 5 6 7 7 6"]
  expect scene.tab.texts(css(".fate"))
    == ["Held, waiting for Amber 6. Beryl 6 and Coral 7 have come, but are held too."]
}
