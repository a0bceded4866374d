// Delivering a bag by hand, as a learner does it.
import shading { direction, vec2 }
import test_tabs { becomes_true, css, wait }
import ./kit/colors { brightness, owner }
import ./kit/logbook { last_marks, look_up_line }
import ./kit/names { amber, beryl, coral, delft, erica, frost, full_mailbox_notice, no_bag_message }
import ./kit/page {
  counts, draw, laptop, postcard_heading, smallest_phone, step_to, ticked_suggestions,
}
import ./kit/scene { Scene }
import ./rules/clubs { Club, all_clubs }
import ./world/hand { Pointer }

with test_tabs

const opening_counts: List<Text> = [
  "8 7 7 6 8 6", "7 7 8 6 7 6", "7 7 8 6 6 5", "5 5 6 7 7 6", "6 5 6 7 8 6", "7 6 6 6 8 7",
]

// Each club that has a ring over the top of it, and whose color that is.
fn rings(scene: Scene) -> List<(Club, Club)> {
  draw(scene.tab)
  all_clubs.filter_map(club => {
    arc = List.filled_by(7, k => scene.mailbox(club) + direction(F32(k + 2) * -0.3) * 80)
    colors = arc.map(place => scene.color_at(place)).filter(color => brightness(color) > 200)
    writer = try all_clubs.first_where(one => colors.count(color => owner(color) == one) >= 5)
    some((club, writer))
  })
}

test "Amber 6 rings Delft and opens there with its cascade, and then so does Amber 7" {
  set_time_limit(8m)
  scene = Scene(window: laptop)
  (amber_6, amber_7) = (scene.bag("Amber 6, to Delft"), scene.bag("Amber 7, to Delft"))
  others = scene.twin.post.bags.filter(bag => bag.number != amber_6.number)
  expect rings(scene).is_empty() and others.size == 21 and owner(scene.sack(amber_6)) == amber
  sacks = others.map(bag => owner(scene.sack(bag)))

  scene.carry_onto(amber_6, delft)
  expect rings(scene) == [(delft, amber)] and counts(scene.tab) == opening_counts
  scene.let_go()
  expect rings(scene).is_empty() and owner(scene.sack(amber_6)) is none
  expect others.map(bag => owner(scene.sack(bag))) == sacks
  expect counts(scene.tab) == opening_counts[..delft] + ["6 6 8 7 8 6"] + opening_counts[erica..]
  expect scene.tab.texts(css(".postcard h2, .fate, .record b"))
    == ["Amber 6, to Delft", "Opened, after all that came before it.", "4 cards"]
  expect last_marks(scene.tab, "Delft", 5)
    == ["opened Amber 6", "opened Beryl 6", "opened Coral 7", "opened Erica 8", "opened Coral 8"]

  scene.tab.press("l")
  expect scene.tab.texts(css(".fates li")).has("Delft: opened as it landed.")
  scene.tab.click("wrote Beryl 6")
  expect scene.tab.texts(css(".fates li"))
    .any(fate => fate.starts_with("Delft: held for ") and fate.ends_with("until Amber 6 landed."))
  scene.tab.press("l")

  scene.drop_on(amber_7, delft)
  expect counts(scene.tab)[delft] == "7 7 8 7 8 6"
  expect last_marks(scene.tab, "Delft", 2) == ["opened Amber 7", "opened Beryl 7"]

  // The tally shows how far the cascade has got, which is nowhere until the world plays.
  wait(3s)
  expect scene.tab.count(css(".tally")) == 0
  scene.tab.press("p")
  expect becomes_true(3s, () => scene.tab.texts(css(".tally")).has("4 opened"))
}

test "a pinned Delft 7 that's dropped on Beryl after 70 seconds gets the post going again" {
  set_time_limit(8m)
  (window, pointer) = each((laptop, Pointer.mouse), (smallest_phone, Pointer.finger))
  var scene = Scene(window: window, pointer: pointer)
  scene.toggle_pin()
  scene.play(700)
  scene.tab.press("p")
  others = counts(scene.tab)[amber]
  expect scene.tab.is_visible(full_mailbox_notice)
  expect counts(scene.tab).map(row => row == others) == [true, false, true, true, true, true]

  scene.carry_onto(scene.bag("Delft 7, to Beryl"), beryl)
  expect rings(scene) == [(beryl, delft)]

  // The other five write in the very next frame, so Beryl is set against what they had.
  scene.let_go()
  expect counts(scene.tab)[beryl] == others
  expect not scene.tab.is_visible(full_mailbox_notice) and scene.tab.is_visible("Pin a bag")
  cascade = "{scene.twin.post.mailboxes[beryl].held.size} opened"
  expect 26 <= scene.twin.post.mailboxes[beryl].held.size < 40
  expect becomes_true(3s, () => scene.tab.texts(css(".tally")).has(cascade))
  expect becomes_true(5s, () => counts(scene.tab).all(row => row != others))
}

test "Amber 6 isn't delivered if it's carried on, the touch is interrupted or the logbook opens" {
  set_time_limit(8m)
  (ending, pointer) =
    each(("sea", Pointer.mouse), ("interrupt", Pointer.finger), ("logbook", Pointer.mouse))
  scene = Scene(window: laptop, pointer: pointer)
  bag = scene.bag("Amber 6, to Delft")
  scene.carry_onto(bag, delft)
  expect rings(scene) == [(delft, amber)] and owner(scene.sack(bag)) is none
  match ending {
    "sea" => scene.move_to(vec2(560, -220))
    "interrupt" => scene.tab.cancel_touch()
    else => for _ in 0..2 { scene.tab.press("l") }
  }

  expect rings(scene).is_empty()
  if ending != "interrupt" { scene.let_go() }
  wait(2s)
  expect rings(scene).is_empty() and owner(scene.sack(bag)) == amber
  expect counts(scene.tab) == opening_counts
}

test "Frost 7 isn't delivered by a drag that stays on Erica, and a tap pins it" {
  set_time_limit(8m)
  scene = Scene(window: laptop)
  (bag, line) = (scene.bag("Frost 7, to Erica"), look_up_line(scene.tab, "Erica"))
  scene.carry_onto(bag, erica)
  expect rings(scene).is_empty() and postcard_heading(scene.tab) == "Frost 7, to Erica"
  scene.let_go()
  wait(2s)
  draw(scene.tab)
  expect owner(scene.sack(bag)) == frost and look_up_line(scene.tab, "Erica") == line
  expect scene.tab.is_visible("Pin a bag")

  scene.pick_up(bag)
  scene.let_go()
  expect scene.tab.is_visible("Let the bags go") and counts(scene.tab) == opening_counts
}

test "Amber 7 is held if it's dropped on Delft too soon" {
  set_time_limit(8m)
  scene = Scene(window: laptop)
  scene.drop_on(scene.bag("Amber 7, to Delft"), delft)
  expect counts(scene.tab) == opening_counts
    and last_marks(scene.tab, "Delft", 1) == ["held Amber 7"]
  expect scene.tab.texts(css(".postcard h2, .fate"))
    == ["Amber 7, to Delft", "Held, waiting for Amber 6. Beryl 6 has come, but is held too."]
}

test "Amber 6 is thrown away by a club that has it, or wrote it, and Delft still gets it" {
  set_time_limit(8m)
  (club, name) = each((coral, "Coral"), (amber, "Amber"))
  scene = Scene(window: laptop)
  scene.drop_on(scene.bag("Amber 6, to Delft"), club)
  expect counts(scene.tab) == opening_counts
    and last_marks(scene.tab, name, 1) == ["threw away Amber 6"]
  expect scene.tab.texts(css(".postcard h2, .fate"))
    == ["Amber 6, to Delft", "On its way. 5 cards are waiting for it."]
  scene.tab.press("p")
  expect becomes_true(30s, () => not counts(scene.tab)[delft].starts_with("5 "))
}

test "D delivers the framed bag and no other, or says what H says" {
  set_time_limit(8m)
  scene = Scene(window: laptop)
  scene.tab.press("d")
  expect scene.tab.is_visible(no_bag_message) and counts(scene.tab) == opening_counts
  expect postcard_heading(scene.tab) == "Beryl 7, to Delft"

  step_to(scene.tab, "Amber 6, to Delft")
  scene.tab.press("h")
  step_to(scene.tab, "Delft 7, to Beryl")
  scene.tab.press("d")
  expect counts(scene.tab) == opening_counts[..beryl] + ["7 7 8 7 7 6"] + opening_counts[coral..]
  draw(scene.tab)
  copies = ["Beryl", "Amber", "Frost"].map(to => scene.bag("Delft 7, to {to}"))
  expect copies.map(bag => owner(scene.sack(bag))) == [none, delft, delft]

  // Amber 6 has the only pin.
  expect scene.tab.is_visible("Let the bags go")
  step_to(scene.tab, "Amber 6, to Delft")
  scene.tab.press("h")
  expect scene.tab.is_visible("Pin a bag")
}

test "D does nothing in the logbook, and acts once however long it's held down" {
  set_time_limit(8m)
  scene = Scene(window: laptop)
  step_to(scene.tab, "Amber 6, to Delft")
  for key in ["l", "d", "l"] { scene.tab.press(key) }
  expect counts(scene.tab) == opening_counts

  scene.tab.key_down("d")
  scene.tab.key_repeat("d")
  step_to(scene.tab, "Amber 7, to Delft")
  scene.tab.key_repeat("d")
  expect counts(scene.tab)[delft] == "6 6 8 7 8 6" and not scene.tab.is_visible(no_bag_message)
}

test "D can deliver the bag that's being dragged, and letting go then does nothing more" {
  set_time_limit(8m)
  scene = Scene(window: laptop)
  line = look_up_line(scene.tab, "Coral")
  scene.carry_onto(scene.bag("Amber 6, to Delft"), coral)
  scene.tab.press("d")
  scene.let_go()
  expect counts(scene.tab)[delft] == "6 6 8 7 8 6" and look_up_line(scene.tab, "Coral") == line
  expect scene.tab.is_visible("Pin a bag")
}

test "D ticks no suggestion, and a drop ticks the one to hold a bag" {
  set_time_limit(8m)
  scene = Scene(window: laptop)
  step_to(scene.tab, "Amber 6, to Delft")
  scene.tab.press("d")
  expect counts(scene.tab)[delft] == "6 6 8 7 8 6" and ticked_suggestions(scene.tab).is_empty()

  scene.drop_on(scene.bag("Amber 7, to Delft"), delft)
  expect counts(scene.tab)[delft] == "7 7 8 7 8 6"
  expect ticked_suggestions(scene.tab) == ["Hold a bag back, or tap to pin it"]
}

test "a pinned Amber 6 that's dropped on Coral goes on to Delft without its pin" {
  set_time_limit(8m)
  var scene = Scene(window: laptop)
  scene.pin("Amber 6, to Delft")
  scene.drop_on(scene.bag("Amber 6, to Delft"), coral)
  expect counts(scene.tab) == opening_counts and scene.tab.is_visible("Pin a bag")
  expect scene.tab.texts(css(".fate")) == ["On its way. 5 cards are waiting for it."]

  scene.play(50)
  expect counts(scene.tab)[delft] == "6 6 8 8 8 6"
}
