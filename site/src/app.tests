import shading { vec2 }
import test_tabs { becomes_true, css, open_blank_tab, open_tab, role, wait }
import ./kit/names { full_mailbox_notice, last_route_message }
import ./looking {
  brightness, cards_read, clear_bags, color_at, count_at, draw, draw_line, layout, open_world,
  owner, play, point_at, touch,
}
import ./page/layout as page_layout { Layout }
import ./rules/card { CardId }
import ./world/world { World }

with test_tabs

test "a bag that's held stays in the hand, and its addressee reads nothing more from its writer" {
  set_time_limit(8m)
  tab = open_world()
  var twin = World.under_way()
  bag = clear_bags(twin).first() else panic("some bags are in the open")
  (writer, corner) = (bag.card.id.writer, vec2(-520, -220))
  point_at(tab, twin.place_of(bag))
  tab.pointer_down()
  point_at(tab, corner)
  play(tab, edit twin, 150)
  draw(tab)
  expect owner(color_at(tab, corner + vec2(8, 3))) == writer
  expect owner(color_at(tab, corner + vec2(-41, -16))) == writer
  expect count_at(tab, bag.to, writer) == bag.card.id.number - 1

  tab.pointer_up()
  tab.press("p")
  expect becomes_true(
    15s,
    () => tab.count(css(".tally")) > 0 and tab.texts(css(".tally")).has("8 opened"),
  )
  tab.press("p")
  record = tab.texts(css(".record b"))[0].cut(' ').0.to_int() else panic("it begins with a number")
  expect record >= 8 and tab.texts(css(".guide .done")) == ["Hold a bag back, or tap to pin it"]
  draw(tab)
  expect owner(color_at(tab, corner + vec2(8, 3))) is none
  expect count_at(tab, bag.to, writer) > bag.card.id.number
}

test "a finger keeps its bag while another comes and goes, and drops it if it's interrupted" {
  set_time_limit(8m)
  tab = open_world()
  var twin = World.under_way()
  bag = clear_bags(twin).first() else panic("some bags are in the open")
  writer = bag.card.id.writer
  touch(tab, twin.place_of(bag), finger: 1)
  play(tab, edit twin, 10)
  touch(tab, vec2(-520, -220), finger: 2)
  tab.finger_up(finger: 2)
  play(tab, edit twin, 150)
  expect count_at(tab, bag.to, writer) == bag.card.id.number - 1

  tab.cancel_touch()
  play(tab, edit twin, 150)
  expect count_at(tab, bag.to, writer) > bag.card.id.number
}

test "on a phone, a tap pins a bag even if the finger slips a little" {
  set_time_limit(8m)
  tab = open_world()
  tab.resize(360, 640)
  wait(200ms)
  var twin = World.under_way()
  twin.resize(Layout(vec2(360, 640)).chart)
  bag = clear_bags(twin).first() else panic("some bags are in the open")
  pixel = twin.chart.to_window(twin.place_of(bag)) * vec2(360, 640)
  tab.finger_down(css("canvas"), F64(pixel.x), F64(pixel.y))
  tab.finger_move(css("canvas"), F64(pixel.x) + 6, F64(pixel.y))
  tab.finger_up()
  expect tab.is_visible("Let the bags go")
}

test "a drag between two clubs draws a route, which can be stretched and closed again" {
  set_time_limit(8m)
  tab = open_world()
  (beryl, delft) = (layout.mailbox(1), layout.mailbox(3))
  point_at(tab, beryl)
  tab.pointer_down()
  point_at(tab, delft)
  draw(tab)
  expect owner(color_at(tab, beryl.mix(delft, 0.7))) == 0  // The line is gold, as Amber is.
  tab.pointer_up()
  expect tab.texts(css(".delay"))[9] == "2 s"

  // It's pulled 20 to one side when it's new, and 115 the other way makes 8 seconds.
  across = (delft - beryl).normalize_or_zero().perpendicular()
  point_at(tab, beryl.mix(delft, 0.5) + across * 20)
  tab.pointer_down()
  point_at(tab, beryl.mix(delft, 0.5) - across * 115)
  tab.pointer_up()
  expect tab.texts(css(".delay"))[9] == "8 s"

  draw_line(tab, 3, 1)
  expect tab.count(css(".delay")) == 9
  for other in [1, 3, 5] { draw_line(tab, 0, other) }
  expect tab.count(css(".delay")) == 7
  expect tab.is_visible(last_route_message)
}

test "the squall's cloud is drawn where it is, and where it's dragged to" {
  set_time_limit(8m)
  (tab, twin) = (open_world(), World.under_way())
  (cloud, corner) = (twin.squall.place(layout) + vec2(-10, -100), vec2(-500, -230))
  draw(tab)
  expect color_at(tab, cloud).r > 70 and color_at(tab, corner).r < 40
  point_at(tab, cloud + vec2(0, 15))
  tab.pointer_down()
  point_at(tab, corner + vec2(0, 15))
  draw(tab)
  expect color_at(tab, corner).r > 70
}

test "a card that's pointed at is framed, and shown with its counts and what it's waiting for" {
  set_time_limit(8m)
  (tab, twin) = (open_world(), World.under_way())

  // Delft holds Beryl's sixth card, which was written after Amber's sixth. That's still in a bag.
  satellite = twin.clubhouses[3].orbit.satellites[0]
  place = layout.mailbox(3) + satellite.offset()
  point_at(tab, place)
  draw(tab)
  expect tab.texts(css(".postcard h2")) == ["Beryl 6, to Delft"]
  counts = satellite.card.counts.map(count => "{count}").join(" ")
  expect tab.texts(css(".count-row")) == ["Beryl had seen {counts}", "Delft has seen 5 5 6 7 7 6"]
  expect tab.texts(css(".count-row > :nth-child(2) .short")) == ["5"]
    and tab.count(css(".short")) == 1
  expect tab.texts(css(".fate")) == ["Held, waiting for Amber 6."]
  expect owner(color_at(tab, place + vec2(1, 10))) == 0  // This is its one seal.
  expect [-1, 0, 1].any(k => brightness(color_at(tab, place - vec2(19, 18 + F32(k)))) > 190)

  tab.press("p")
  expect becomes_true(
    30s,
    () => tab.texts(css(".fate")) == ["Opened, after all that came before it."],
  )
  expect tab.count(css(".short")) == 0 and tab.texts(css(".postcard h2")) == ["Beryl 6, to Delft"]
}

test "the postcard says which of the cards that it needs have come, but are held too" {
  set_time_limit(8m)
  (tab, twin) = (open_world(), World.under_way())
  expect tab.texts(css(".postcard h2, .fate")) == [
    "Beryl 7, to Delft",
    "Held, waiting for Amber 6 and Amber 7. Beryl 6 has come, but is held too.",
  ]

  coral_8 = twin.clubhouses[3].orbit.satellites.first_where(
    one => one.card.id == CardId { writer: 2, number: 8 }
  ) else panic("Delft holds it")
  point_at(tab, layout.mailbox(3) + coral_8.offset())
  expect tab.texts(css(".count-row"))
    == ["Coral had seen 6 6 7 6 6 4", "Delft has seen 5 5 6 7 7 6"]
  expect tab.texts(css(".fate"))
    == ["Held, waiting for Amber 6. Beryl 6 and Coral 7 have come, but are held too."]
}

test "the world can be paused, and run faster or slower" {
  set_time_limit(8m)
  (tab, start) = (open_world(), World.under_way())
  wait(3s)
  expect cards_read(tab) == start.post.mailboxes.sum(mailbox => mailbox.diary.counts.sum())

  // At any speed, the same amount of the world's time gives much the same number of cards.
  var twin = start
  tab.press("p")
  for (label, seconds) in [("1×", 6), ("2×", 3), ("½×", 12)] {
    wait(1s * seconds)
    for _ in 0..60 { _ = twin.step(0.1) }
    expect (cards_read(tab) - twin.post.mailboxes.sum(mailbox => mailbox.diary.counts.sum())).abs()
      <= 4
    tab.click("Speed {label}")
  }
}

test "a cascade of five stops in a pause, and then goes on at the same pace" {
  set_time_limit(8m)
  tab = open_world()
  var twin = World.under_way(), ahead = World.under_way(), frames = 1
  while not ahead.step(0.1).any(event => event.what is :straggler(_, 4)) { frames += 1 }

  // At ten frames a second, a card leaves in every other frame. The tally leaves out the straggler.
  play(tab, edit twin, frames + 2)
  expect twin.clubhouses.any(clubhouse => clubhouse.unread.map(next => next.rank) == [2, 3, 4])
  wait(10s)
  for tally in ["", "", "", "3 opened", "3 opened", "4 opened"] {
    play(tab, edit twin, 1)
    expect tab.texts(css(".tally")).join("") == tally
  }
}

test "a bag stays pinned if B is held down for a moment" {
  tab = open_tab("/")
  tab.key_down("b")
  tab.key_repeat("b")
  tab.key_up("b")
  expect tab.is_visible("Let the bags go")
}

test "each key that switches something does so once, however long it's held down" {
  key = each("p", "s", "b", "m")
  tab = open_tab("/")
  before = tab.screen()
  tab.key_down(key)
  after = tab.screen()
  expect after != before
  for _ in 0..3 {
    tab.key_repeat(key)
    expect tab.screen() == after
  }
}

test "a browser without WebGPU is told so" {
  tab = open_tab("/")
  expect tab.texts(role(:alert)) == ["This page needs WebGPU."]
  expect tab.count(css(".postcard, .guide")) == 0
}

test "the help opens by its button or its key, and lists the keys" {
  tab = open_tab("/")
  tab.click("How it works")
  expect tab.has_text(role(:dialog), "vector clock")
    and tab.has_text(role(:dialog), "Pause or play")
  expect tab.has_text(role(:dialog), "The logbook has a line for each club")
    and tab.has_text(role(:dialog), "Turn Compare on or off")
  expect tab.has_text(role(:dialog), "Drop a bag on any club")
    and tab.has_text(role(:dialog), "Deliver that bag")
  tab.click("Back to the post")
  expect tab.count(role(:dialog)) == 0
  tab.press("?")
  expect tab.count(role(:dialog)) == 1
}

test "on a phone, the help opens at its beginning" {
  tab = open_tab("/")
  tab.resize(360, 640)
  tab.click("How it works")
  wait(500ms)
  expect tab.bounding_box(css(".help h2")).y > 0
}

test "in any window, each dialog opens with its heading in view, and its button closes it" {
  set_time_limit(8m)
  tab = open_tab("/")
  for (width, height) in [(320, 568), (390, 800), (800, 390), (1366, 650), (1920, 1000)] {
    tab.resize(width, height)
    for (key, button) in [("?", "Back to the post"), ("r", "Done")] {
      tab.press(key)
      wait(500ms)
      (box, heading) = (tab.bounding_box(role(:dialog)), tab.bounding_box(css("dialog h2")))
      expect 0 <= box.y < heading.y < heading.y + heading.height < F64(height)
      tab.click(button)
      wait(500ms)
      expect tab.count(role(:dialog)) == 0
    }
  }
}

test "the routes can be changed without a pointer" {
  tab = open_tab("/")
  tab.press("r")
  expect tab.count(role(:checkbox)) == 15 and not tab.is_checked("Amber and Coral")
  expect tab.value("Delay between Coral and Erica") == "13"
  tab.click("Amber and Coral")
  tab.type("Delay between Amber and Coral", "17")
  expect tab.texts(css(".timetable .number"))[..2] == ["2 s", "17 s"]

  for other in ["Beryl", "Coral", "Delft", "Frost"] { tab.click("Amber and {other}") }
  expect not tab.is_checked("Amber and Delft") and tab.is_checked("Amber and Frost")
}

test "a pinned bag fills a mailbox until nobody writes, and they go on when it's let go" {
  set_time_limit(8m)
  tab = open_world()
  tab.press("b")
  tab.press("s")
  tab.press("p")
  expect becomes_true(60s, () => tab.is_visible(full_mailbox_notice))
  tab.click("Let the bags go")
  expect becomes_true(20s, () => not tab.is_visible(full_mailbox_notice))
    and tab.is_visible("Pin a bag")
}

test "the chimes are off at first, and the post goes on while they ring" {
  set_time_limit(8m)
  tab = open_world()
  before = cards_read(tab)
  tab.click("Turn the chimes on")
  tab.press("p")
  wait(3s)
  expect cards_read(tab) > before + 5 and tab.is_visible("Turn the chimes off")
}

test "the world waits for someone who prefers less motion" {
  tab = open_blank_tab()
  tab.set_reduced_motion(true)
  tab.visit("/")
  expect tab.is_visible("Play")
}

test "when the GPU is lost and comes back, the world goes on from where it was" {
  set_time_limit(8m)
  tab = open_world()
  tab.press("p")
  wait(5s)
  before = cards_read(tab)
  tab.lose_gpu(missing_for: 3s)
  expect becomes_true(10s, () => tab.count(css(".club")) == 0)
  expect becomes_true(10s, () => tab.count(css(".club")) == 6)
  expect before <= cards_read(tab) < before + 10
  draw(tab)
  expect brightness(color_at(tab, layout.mailbox(3) + vec2(3, 10))) > 120
}
