// Spare copies, as a learner sends them and meets them.
import test_tabs { css }
import ./kit/logbook { last_marks, look_up_line }
import ./kit/names { beryl, coral, delft, full_mailbox_notice, no_bag_message }
import ./kit/page { count_at, counts, laptop, postcard_heading, step_to }
import ./kit/scene { Scene }
import ./rules/bag { Bag }
import ./rules/clubs { all_clubs }

with test_tabs

test "a route that's opened again sends one spare of the card that's pinned on it" {
  set_time_limit(8m)
  var scene = Scene(window: laptop)
  tab = copy scene.tab
  scene.toggle_pin()
  scene.play(700)
  expect tab.is_visible(full_mailbox_notice) and count_at(tab, beryl, delft) == 6
  written = all_clubs.map(club => count_at(tab, club, club))

  for routes in [8, 9, 8, 9] {
    scene.draw_line(beryl, coral)
    expect tab.count(css(".delay")) == routes
  }

  scene.play(300)
  expect not tab.is_visible(full_mailbox_notice) and tab.is_visible("Let the bags go")
  for club in all_clubs { expect count_at(tab, beryl, club) > written[club] }

  // A second spare would have been thrown away.
  expect look_up_line(tab, "Beryl").filter(mark => mark.ends_with(" Delft 7")) == ["opened Delft 7"]
}

// Pins the airship with Amber 6, has Beryl send a spare, and plays for a while.
fn race_amber_6(edit scene: Scene, frames: Int) -> Bag {
  airship = scene.bag("Amber 6, to Delft")
  scene.pin("Amber 6, to Delft")
  scene.draw_line(beryl, delft)
  scene.play(frames)
  airship
}

test "once its spare has landed, the pinned Amber 6 is framed, let go by H and delivered by D" {
  set_time_limit(8m)
  var scene = Scene(window: laptop)
  airship = race_amber_6(edit scene, 100)
  (tab, before, place) = (scene.tab, counts(scene.tab), scene.twin.place_of(airship))
  tab.press("n")
  step_to(tab, "Amber 6, to Delft")
  expect tab.texts(css(".fate")) == ["Opened, after all that came before it."]
  expect scene.is_framed(place)

  tab.press("h")
  expect not tab.is_visible(no_bag_message) and tab.is_visible("Pin a bag")
  tab.press("d")
  expect counts(tab) == before and last_marks(tab, "Delft", 1) == ["threw away Amber 6"]
  expect not scene.is_framed(place)
}

test "while Amber 6 is in two bags, N stops at both, and D delivers the one that's in hand" {
  set_time_limit(8m)
  var scene = Scene(window: laptop)
  airship = race_amber_6(edit scene, 10)
  (tab, twin) = (scene.tab, scene.twin)
  pigeon = twin.post.bags.last_where(bag => bag.is_taking(airship.card.id, delft))
    else panic("Beryl has sent a spare")

  var framed = List<Int>()
  for _ in 0..twin.post.bags.size + twin.clubhouses.sum(one => one.orbit.satellites.size) {
    tab.press("n")
    if postcard_heading(tab) != "Amber 6, to Delft" { continue }
    bags = [airship, pigeon].filter(bag => scene.is_framed(twin.place_of(bag)))
    framed.append(bags.map(bag => bag.number))
  }

  expect framed.sorted() == [airship.number, pigeon.number]

  scene.pick_up(pigeon)
  expect scene.is_framed(twin.place_of(pigeon)) and counts(tab)[delft] == "5 5 6 7 7 6"
  tab.press("d")
  scene.let_go()
  expect counts(tab)[delft] == "6 6 8 7 8 6" and tab.is_visible("Let the bags go")
}

test "a chosen second copy keeps the postcard, and isn't sent on if it's dropped on another club" {
  set_time_limit(8m)
  var scene = Scene(window: laptop)
  airship = race_amber_6(edit scene, 100)
  scene.tab.press("n")
  step_to(scene.tab, "Amber 6, to Delft")
  scene.play(200)
  expect scene.tab.texts(css(".postcard h2, .fate"))
    == ["Amber 6, to Delft", "Opened, after all that came before it."]

  scene.drop_on(airship, coral)
  expect last_marks(scene.tab, "Coral", 1) == ["threw away Amber 6"]
  scene.tab.press("d")
  expect scene.tab.is_visible(no_bag_message)
}
