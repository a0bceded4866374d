import shading { Vec2, vec2, vec3 }
import test_tabs { BrowserTab, TestColor, css, open_blank_tab, open_tab, role, wait }
import ./rules/bag { Bag }
import ./rules/clubs { Club, all_clubs }
import ./rules/game { Cell }
import ./world/chart { Arc, Chart }
import ./world/threads
import ./world/world { World }

with test_tabs

const window_size = vec2(960, 600)
const layout = Chart(1.6)

// The page is paused before its first frame, so that it matches a twin of its world exactly.
// Drawing is slow in software, so it's off except when a test looks.
fn open_world() -> BrowserTab {
  tab = open_blank_tab()
  tab.add_gpu()
  tab.resize(960, 600)
  tab.visit("/")
  tab.set_gpu_drawing(false)
  tab.click("Pause")
  tab
}

fn draw(tab: BrowserTab) {
  tab.set_gpu_drawing(true)
  wait(40ms)
  tab.set_gpu_drawing(false)
}

fn color_at(tab: BrowserTab, place: Vec2) -> TestColor {
  pixel = layout.to_window(place) * window_size
  tab.color_at(css("canvas"), F64(pixel.x), F64(pixel.y))
}

// The clubs' colors are written out again here, so that a mix-up in the page's own would show.
const hues = [
  (255, 190, 61), (75, 227, 155), (255, 106, 92), (95, 157, 255), (227, 131, 255), (180, 241, 255),
]

fn brightness(color: TestColor) -> Int { max(color.r, max(color.g, color.b)) }

// The club whose color this is most like, however bright it is. It's none for anything dark.
fn owner(color: TestColor) -> Club? {
  if brightness(color) < 120 { return none }
  seen = vec3(F32(color.r), F32(color.g), F32(color.b)).normalize_or_zero()
  all_clubs.max_by(club => {
    (r, g, b) = hues[club]
    seen.dot(vec3(F32(r), F32(g), F32(b)).normalize_or_zero())
  })
}

test "each club has a mailbox in its color, on a green island in a blue sea" {
  set_time_limit(2m)
  tab = open_world()
  draw(tab)
  for club in all_clubs {
    expect owner(color_at(tab, layout.mailbox(club) + vec2(3, 10))) == club
    grass = color_at(tab, layout.mailbox(club) + vec2(22, 24))
    expect grass.g > grass.b and grass.g > grass.r
  }

  sea = color_at(tab, vec2(-560, 200))
  expect sea.b > sea.g > sea.r
}

// Whether a bag, its carrier or a thread may be in front of this place.
fn is_covered(world: World, place: Vec2) -> Bool {
  is_behind(world.post.bags, world, place) or all_clubs.any(club => {
    threads.at_club(world, club).any(thread => {
      List.filled_by(100, k => thread.arc.at(F32(k) / 99)).any(at => (at - place).length() < 6)
    })
  })
}

fn is_behind(bags: [Bag], world: World, place: Vec2) -> Bool {
  bags.any(bag => (world.place_of(bag) - vec2(0, 15) - place).length() < 35)
}

// The page opens on the same world each time, so a twin of it says where to look.
test "each club shows the moves that it has played on its boards, and its name and counts" {
  set_time_limit(2m)
  (tab, twin) = (open_world(), World.under_way())
  draw(tab)
  var discs_seen = 0
  for clubhouse in twin.clubhouses {
    for table in clubhouse.tables {
      for at, move in table.board.moves {
        place = layout.cell(clubhouse.club, table.board.table, move.cell)
        if table.ages[at] < 1 or is_covered(twin, place) { continue }
        expect owner(color_at(tab, place)) == move.player
        discs_seen += 1
      }

      corner = layout.cell(clubhouse.club, table.board.table, Cell { column: 5, row: 4 })
      expect is_covered(twin, corner) or owner(color_at(tab, corner)) is none
    }
  }

  expect discs_seen >= 30
  expect tab.texts(css(".club b")) == ["Amber", "Beryl", "Coral", "Delft", "Erica", "Frost"]
  expect tab.texts(css(".club .counts"))
    == twin.post.mailboxes.map(mailbox => mailbox.diary.counts.map(count => "{count}").join(" "))
}

// The bags that are out in the open, with no other in front of them.
fn clear_bags(world: World) -> List<Bag> {
  world.post.bags.filter(bag => {
    crowd =
      world.post.bags.count(other => (world.place_of(other) - world.place_of(bag)).length() < 50)
    0.2 < bag.progress < 0.8 and crowd == 1 and world.route_of(bag).delay() > 4
  })
}

test "the routes have buoys and delays, and bags fly along them in their writers' colors" {
  set_time_limit(2m)
  (tab, twin) = (open_world(), World.under_way())
  draw(tab)
  expect tab.texts(css(".delay"))
    == ["2 s", "3 s", "2 s", "3 s", "2 s", "3 s", "5 s", "9 s", "13 s"]
  expect clear_bags(twin).size >= 2
  for bag in clear_bags(twin) {
    expect owner(color_at(tab, twin.place_of(bag) + vec2(7, 3))) == bag.card.id.writer
    expect brightness(color_at(tab, twin.place_of(bag) - vec2(0, 29))) > 110
  }

  // This route is clear of bags, so what's bright on it is its buoy or its dashes.
  arc = layout.arc(twin.network.routes[4])
  expect brightness(color_at(tab, arc.at(0.5))) > 150
  expect 4
    < List
      .filled_by(20, k => color_at(tab, arc.at(0.3 + F32(k) / 150)))
      .count(color => brightness(color) > 110)
    < 19
}

// Whether the club's color is on the middle part of the arc, away from any bag of that color.
fn shows_line(tab: BrowserTab, world: World, arc: Arc, club: Club) -> Bool {
  lookalikes = world.post.bags.filter(bag => bag.card.id.writer == club)
  List.filled_by(9, k => arc.at(0.3 + F32(k) * 0.05)).any(place => {
    not is_behind(lookalikes, world, place) and owner(color_at(tab, place)) == club
  })
}

test "held cards orbit with their writers' stamps, and threads tie them to the missing bags" {
  set_time_limit(2m)
  (tab, twin) = (open_world(), World.under_way())
  draw(tab)
  var cards_seen = 0, threads_seen = 0
  for club in all_clubs {
    for satellite in twin.clubhouses[club].orbit.satellites.filter(one => one.radius > 60) {
      place = layout.mailbox(club) + satellite.offset()
      paper = color_at(tab, place + vec2(2, 3))
      expect paper.r > 215 and paper.r > paper.g > paper.b > 170
      expect owner(color_at(tab, place + vec2(8.4, -2.4))) == satellite.card.id.writer
      cards_seen += 1
    }

    for thread in threads.at_club(twin, club) {
      if (thread.arc.to - thread.arc.from).length() < 150 { continue }
      expect shows_line(tab, twin, thread.arc, thread.missing.writer)
      threads_seen += 1
    }
  }

  expect cards_seen >= 3 and threads_seen >= 2
}

fn cards_read(tab: BrowserTab) -> Int {
  tab.texts(css(".club .counts span")).sum(count => count.to_int() else panic("it's a number"))
}

test "the world can be paused, and run faster or slower" {
  set_time_limit(2m)
  (tab, start) = (open_world(), World.under_way())
  tab.set_frame_rate(10)
  wait(3s)
  expect cards_read(tab) == start.post.mailboxes.sum(mailbox => mailbox.diary.counts.sum())

  // At any speed, the same amount of the world's time gives much the same number of cards.
  var twin = start
  tab.press("p")
  for (label, seconds) in [("1×", 6), ("2×", 3), ("½×", 12)] {
    wait(1s * seconds)
    for _ in 0..60 { _ = twin.step(0.1) }
    expect (cards_read(tab) - twin.post.mailboxes.sum(mailbox => mailbox.diary.counts.sum())).abs()
      <= 4
    tab.click("Speed {label}")
  }
}

test "a browser without WebGPU is told so" {
  tab = open_tab("/")
  expect tab.texts(role(:alert)) == ["This page needs WebGPU."]
}
