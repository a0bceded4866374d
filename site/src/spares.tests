// Spare copies, as a learner sends them and meets them.
import shading { Vec2, vec2 }
import test_tabs { css }
import ./delivering { Scene }
import ./kit/page { step_to }
import ./kit/names { bag_with, full_mailbox_notice, no_bag_message }
import ./looking { count_at, draw, play }
import ./rules/bag { Bag }
import ./rules/card { CardId }
import ./rules/clubs { Club, all_clubs }
import ./rules/routes { Pair }

with test_tabs

fn draw_line(scene: Scene, from: Club, to: Club) {
  (start, end) = (scene.layout.chart.mailbox(from), scene.layout.chart.mailbox(to))
  scene.carry_to(start)
  scene.tab.pointer_down()
  scene.carry_to(end)
  scene.tab.pointer_up()
}

test "a route that's opened again sends one spare of the card that's pinned on it" {
  set_time_limit(8m)
  var scene = Scene()
  tab = copy scene.tab
  tab.press("b")
  play(tab, edit scene.twin, 700)
  expect tab.is_visible(full_mailbox_notice) and count_at(tab, 1, 3) == 6
  written = all_clubs.map(club => count_at(tab, club, club))

  for routes in [8, 9, 8, 9] {
    draw_line(scene, 1, 2)
    expect tab.count(css(".delay")) == routes
  }

  play(tab, edit scene.twin, 300)
  expect not tab.is_visible(full_mailbox_notice) and tab.is_visible("Let the bags go")
  for club in all_clubs { expect count_at(tab, 1, club) > written[club] }

  // A second spare would have been thrown away.
  expect scene.line("Beryl").filter(mark => mark.ends_with(" Delft 7")) == ["opened Delft 7"]
}

// Pins the airship with Amber 6, has Beryl send a spare, and plays for a while.
fn race_amber_6(edit scene: Scene, frames: Int) -> Bag {
  airship = copy bag_with(scene.twin, "Amber 6, to Delft")
  step_to(scene.tab, "Amber 6, to Delft")
  scene.tab.press("h")
  scene.twin.holds.pin(airship.number)
  draw_line(scene, 1, 3)
  scene.twin.open_route(Pair { low: 1, high: 3 })
  play(scene.tab, edit scene.twin, frames)
  airship
}

// Whether each of the frame's four corners is white in the picture.
pub fn is_framed(scene: Scene, place: Vec2) -> Bool {
  draw(scene.tab)
  [vec2(-1, -1), vec2(1, -1), vec2(-1, 1), vec2(1, 1)].all(corner => {
    arm = [17, 18, 19].map(y => scene.color_at(place + vec2(17, F32(y)) * corner))
    arm.any(color => min(color.r, min(color.g, color.b)) > 235)
  })
}

test "once its spare has landed, the pinned Amber 6 is framed, let go by H and delivered by D" {
  set_time_limit(8m)
  var scene = Scene()
  airship = race_amber_6(edit scene, 100)
  (tab, counts, place) = (scene.tab, scene.counts(), scene.twin.place_of(airship))
  tab.press("n")
  step_to(tab, "Amber 6, to Delft")
  expect tab.texts(css(".fate")) == ["Opened, after all that came before it."]
  expect is_framed(scene, place)

  tab.press("h")
  expect not tab.is_visible(no_bag_message) and tab.is_visible("Pin a bag")
  tab.press("d")
  expect scene.counts() == counts and scene.line_end("Delft", 1) == ["threw away Amber 6"]
  expect not is_framed(scene, place)
}

test "while Amber 6 is in two bags, N stops at both, and D delivers the one that's in hand" {
  set_time_limit(8m)
  var scene = Scene()
  airship = race_amber_6(edit scene, 10)
  (tab, twin) = (scene.tab, scene.twin)
  pigeon = twin.post.bags.last_where(bag => bag.is_taking(CardId { writer: 0, number: 6 }, 3))
    else panic("Beryl has sent a spare")

  var framed = List<Int>()
  for _ in 0..twin.post.bags.size + twin.clubhouses.sum(one => one.orbit.satellites.size) {
    tab.press("n")
    if tab.texts(css(".postcard h2")) != ["Amber 6, to Delft"] { continue }
    bags = [airship, pigeon].filter(bag => is_framed(scene, twin.place_of(bag)))
    framed.append(bags.map(bag => bag.number))
  }

  expect framed.sorted() == [airship.number, pigeon.number]

  scene.pick_up(pigeon)
  expect is_framed(scene, twin.place_of(pigeon)) and scene.counts()[3] == "5 5 6 7 7 6"
  tab.press("d")
  tab.pointer_up()
  expect scene.counts()[3] == "6 6 8 7 8 6" and tab.is_visible("Let the bags go")
}
