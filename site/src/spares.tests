// Spare copies, as a learner sends them and meets them.
import test_tabs { css }
import ./delivering { Scene }
import ./looking { count_at, play }
import ./rules/clubs { Club, all_clubs }

with test_tabs

fn draw_line(scene: Scene, from: Club, to: Club) {
  (start, end) = (scene.layout.chart.mailbox(from), scene.layout.chart.mailbox(to))
  scene.carry_to(start)
  scene.tab.pointer_down()
  scene.carry_to(end)
  scene.tab.pointer_up()
}

test "a route that's opened again sends one spare of the card that's pinned on it" {
  set_time_limit(8m)
  var scene = Scene()
  (tab, notice) =
    (copy scene.tab, "A mailbox is full. Nobody will write until its missing bag lands.")
  tab.press("b")
  play(tab, edit scene.twin, 700)
  expect tab.is_visible(notice) and count_at(tab, 1, 3) == 6
  written = all_clubs.map(club => count_at(tab, club, club))

  for routes in [8, 9, 8, 9] {
    draw_line(scene, 1, 2)
    expect tab.count(css(".delay")) == routes
  }

  play(tab, edit scene.twin, 300)
  expect not tab.is_visible(notice) and tab.is_visible("Let the bags go")
  for club in all_clubs { expect count_at(tab, 1, club) > written[club] }

  // A second spare would have been thrown away.
  expect scene.line("Beryl").filter(mark => mark.ends_with(" Delft 7")) == ["opened Delft 7"]
}
