// Each kind of thing that's drawn, looked for in the picture where the twin says that it is.
import shading { Vec2, vec2 }
import test_tabs { TestColor, css }
import ./kit/colors { brightness, owner }
import ./kit/names { beryl, coral, delft, frost }
import ./kit/page { counts, draw, laptop, step_to }
import ./kit/scene { Scene }
import ./rules/bag { Bag }
import ./rules/clubs { Club, all_clubs }
import ./rules/game { Cell, table_of }
import ./world/chart { Arc }
import ./world/threads
import ./world/world { World }

with test_tabs

// Whether a bag, its carrier or a thread may be in front of this place.
fn is_covered(world: World, place: Vec2) -> Bool {
  is_behind(world.post.bags, world, place) or all_clubs.any(club => {
    threads.at_club(world, club).any(thread => {
      List.filled_by(100, k => thread.arc.at(F32(k) / 99)).any(at => (at - place).length() < 6)
    })
  })
}

fn is_behind(bags: [Bag], world: World, place: Vec2) -> Bool {
  bags.any(bag => (world.place_of(bag) - vec2(0, 15) - place).length() < 35)
}

// Whether the club's color is on the middle part of the arc, away from any bag of that color.
fn shows_line(scene: Scene, arc: Arc, club: Club) -> Bool {
  lookalikes = scene.twin.post.bags.filter(bag => bag.card.id.writer == club)
  List.filled_by(9, k => arc.at(0.3 + F32(k) * 0.05)).any(place => {
    not is_behind(lookalikes, scene.twin, place) and owner(scene.color_at(place)) == club
  })
}

// The colors where a held move's ring would be, around the middle of a cell.
fn rim_of(scene: Scene, center: Vec2) -> List<TestColor> {
  [vec2(2.3, 0), vec2(-2.3, 0), vec2(0, 2.3), vec2(0, -2.3)].map(
    out => scene.color_at(center + out)
  )
}

// How many places in a small box are dark.
fn ink_around(scene: Scene, center: Vec2) -> Int {
  places = List.filled_by(63, k => center + vec2(F32(k % 7 - 3), F32(k / 7 - 4)) * 1.3)
  places.count(place => brightness(scene.color_at(place)) < 150)
}

test "each club has a mailbox in its color, on a green island in a blue sea" {
  set_time_limit(8m)
  scene = Scene()
  draw(scene.tab)
  for club in all_clubs {
    expect owner(scene.color_at(scene.mailbox(club) + vec2(3, 12))) == club
    grass = scene.color_at(scene.mailbox(club) + vec2(22, 24))
    expect grass.g > grass.b and grass.g > grass.r
  }

  sea = scene.color_at(vec2(-560, 200))
  expect sea.b > sea.g > sea.r
}

test "each club shows the moves that it has played on its boards, and its name and counts" {
  set_time_limit(8m)
  scene = Scene()
  draw(scene.tab)
  var discs_seen = 0
  for clubhouse in scene.twin.clubhouses {
    for table in clubhouse.tables {
      for at, move in table.board.moves {
        place = scene.layout.chart.cell(clubhouse.club, table.board.table, move.cell)
        if table.ages[at] < 1 or is_covered(scene.twin, place) { continue }
        expect owner(scene.color_at(place)) == move.player
        discs_seen += 1
      }

      corner =
        scene.layout.chart.cell(clubhouse.club, table.board.table, Cell { column: 5, row: 4 })
      expect is_covered(scene.twin, corner) or owner(scene.color_at(corner)) is none
    }
  }

  expect discs_seen >= 30
  expect scene.tab.texts(css(".club b")) == ["Amber", "Beryl", "Coral", "Delft", "Erica", "Frost"]
  expect counts(scene.tab) == scene.twin.post.mailboxes.map(
    mailbox => mailbox.diary.counts.map(count => "{count}").join(" ")
  )
}

test "a club that's holding cards has its flag up, and their moves are rings on its boards" {
  set_time_limit(8m)
  scene = Scene()
  draw(scene.tab)
  expect scene.twin.post.mailboxes[delft].held.size == 5
    and scene.twin.post.mailboxes[frost].held.is_empty()
  expect owner(scene.color_at(scene.mailbox(delft) + vec2(18, -24))) == coral  // It's red.
  expect owner(scene.color_at(scene.mailbox(frost) + vec2(18, -24))) != coral

  moves = scene.twin.post.mailboxes[delft].held.filter_map(card => if card.message is :move(move) {
    some(move)
  } else {
    none
  })

  expect moves.size >= 3
  for move in moves {
    center = scene.layout.chart.cell(delft, table_of(move.player), move.cell)
    rim = rim_of(scene, center)
    expect rim.any(color => owner(color) == move.player) and owner(scene.color_at(center)) is none
  }
}

test "a held move has no ring on a board that still shows the last game" {
  set_time_limit(8m)
  var scene = Scene(window: laptop)
  scene.play(419)
  step_to(scene.tab, "Beryl 14, to Coral")
  expect scene.tab.texts(css(".postcard q")) == ["Our disc goes in column 3."]
  expect scene.tab.texts(css(".fate"))[0].starts_with("Held, ")

  // The last game has Amber's disc in that cell, and Beryl's in the bottom row's first.
  draw(scene.tab)
  (chart, played, corner) =
    (scene.layout.chart, Cell { column: 2, row: 0 }, Cell { column: 0, row: 0 })
  expect [played, corner].map(cell => owner(scene.color_at(chart.cell(beryl, 0, cell))))
    == [beryl, none]
  expect owner(scene.color_at(chart.cell(coral, 0, corner))) == beryl
  expect owner(scene.color_at(chart.cell(coral, 0, played))) is not none
  expect not rim_of(scene, chart.cell(coral, 0, played)).any(color => owner(color) == beryl)
}

test "the routes have buoys and delays, and bags fly along them in their writers' colors" {
  set_time_limit(8m)
  scene = Scene()
  draw(scene.tab)
  expect scene.tab.texts(css(".delay"))
    == ["2 s", "3 s", "2 s", "3 s", "2 s", "3 s", "5 s", "9 s", "13 s"]
  expect scene.clear_bags().size >= 2
  for bag in scene.clear_bags() {
    expect owner(scene.sack(bag)) == bag.card.id.writer
    expect brightness(scene.color_at(scene.twin.place_of(bag) - vec2(0, 29))) > 110

    // Only a balloon reaches this high.
    is_balloon = brightness(scene.color_at(scene.twin.place_of(bag) - vec2(0, 42))) > 120
    expect is_balloon == (scene.twin.route_of(bag).delay() >= 9)
  }

  // This route is clear of bags, so what's bright on it is its buoy or its dashes.
  arc = scene.layout.chart.arc(scene.twin.network.routes[4])
  expect brightness(scene.color_at(arc.at(0.5))) > 150
  expect 4
    < List
      .filled_by(20, k => scene.color_at(arc.at(0.3 + F32(k) / 150)))
      .count(color => brightness(color) > 110)
    < 19
}

test "a bag shows its card's number, so an 8 has more ink than a 7" {
  set_time_limit(8m)

  // In a smaller window a stroke is thinner than a pixel, and it's luck whether it's found.
  scene = Scene(window: (1920, 1200))
  draw(scene.tab)
  inks = scene.clear_bags()
    .map(bag => (bag.card.id.number, ink_around(scene, scene.twin.place_of(bag) + vec2(0, 2))))
  sevens = inks.filter(ink => ink.0 == 7).map(ink => ink.1).max() else panic("there's a 7")
  eights = inks.filter(ink => ink.0 == 8).map(ink => ink.1).min() else panic("there's an 8")
  expect 0 < sevens and sevens * 3 / 2 < eights
}

test "held cards orbit with their writers' stamps, and threads tie them to the missing bags" {
  set_time_limit(8m)
  scene = Scene()
  draw(scene.tab)
  var cards_seen = 0, threads_seen = 0
  for club in all_clubs {
    for satellite in scene.twin.clubhouses[club].orbit.satellites.filter(one => one.radius > 60) {
      place = scene.mailbox(club) + satellite.offset()
      if is_behind(scene.twin.post.bags, scene.twin, place) { continue }
      paper = scene.color_at(place + vec2(2, 3))
      expect paper.r > 215 and paper.r > paper.g > paper.b > 170
      expect owner(scene.color_at(place + vec2(8.4, -2.4))) == satellite.card.id.writer
      cards_seen += 1
    }

    for thread in threads.at_club(scene.twin, club) {
      if (thread.arc.to - thread.arc.from).length() < 150 { continue }
      expect shows_line(scene, thread.arc, thread.missing.writer)
      threads_seen += 1
    }
  }

  expect cards_seen >= 3 and threads_seen >= 2
}

test "when a straggler lands, the held card opens in a flash, and a ripple crosses the sea" {
  set_time_limit(8m)
  var scene = Scene()
  scene.play_until(spark => spark.shape == :leaf and spark.size > 15 and spark.age == 0)

  draw(scene.tab)
  leaf = scene.twin.sparks.all.last_where(spark => spark.shape == :leaf and spark.size > 15)
    else panic("it was there")
  flash = scene.color_at(leaf.at + vec2(0, -17))
  expect brightness(flash) > 245 and min(flash.r, min(flash.g, flash.b)) > 130

  scene.play(2)
  draw(scene.tab)
  ripple = scene.twin.sparks.all.last_where(spark => spark.shape == :ripple)
    else panic("it lasts a second")
  radius = ripple.size * (1 - (1 - ripple.age / ripple.life).powi(3))
  sides = [vec2(-1, 0), vec2(1, 0)].filter(
    side => not is_behind(scene.twin.post.bags, scene.twin, ripple.at + side * radius)
  )
  expect not sides.is_empty()
  for side in sides {
    crest = brightness(scene.color_at(ripple.at + side * radius))
    expect crest > brightness(scene.color_at(ripple.at + side * (radius + 6))) + 15
  }
}

test "a second copy is thrown out of the mailbox, crossed in red" {
  set_time_limit(8m)
  var scene = Scene()
  scene.draw_line(beryl, delft)
  scene.play_until(spark => spark.shape == :reject and spark.age > 0.6)
  draw(scene.tab)
  reject =
    scene.twin.sparks.all.first_where(spark => spark.shape == :reject) else panic("it was there")
  cross = scene.color_at(reject.at)
  expect cross.r > 180 and cross.g < 110 and cross.b < 110
}

test "a club that wins sets off fireworks in its color" {
  set_time_limit(8m)
  var scene = Scene()
  scene.play_until(spark => spark.shape == :streak and spark.age < -1)
  winner = all_clubs.first_where(
    club => scene.twin.clubhouses[club].tables[table_of(club)].board.is_over()
      and scene.twin.clubhouses[club].tables[table_of(club)].ages.last() == 0
  ) else panic("one has just won")
  scene.play(18)
  draw(scene.tab)

  // This is the last of five bursts, and a third of its sparks are gold.
  burst = scene.twin.sparks.all.filter(
    spark => (spark.age - 0.4).abs() < 0.01
      and spark.drag == 2.4
      and (spark.at - scene.mailbox(winner)).length() < 170
  )
  expect burst.size >= 40
  expect burst.count(spark => owner(scene.color_at(spark.at + spark.velocity * -0.04)) == winner)
    >= 15
}

test "with a full orbit, every disc on Beryl's three boards can be seen" {
  set_time_limit(8m)
  var scene = Scene()
  scene.toggle_pin()
  for frames in [700, 23] {
    scene.play(frames)
    draw(scene.tab)
    expect scene.twin.clubhouses[beryl].orbit.satellites.size >= 26
    for table in scene.twin.clubhouses[beryl].tables {
      expect table.board.moves.size >= 3
      for move in table.board.moves {
        expect owner(scene.color_at(scene.layout.chart.cell(beryl, table.board.table, move.cell)))
          == move.player
      }
    }
  }
}

test "with a full orbit, the frame is white, its card is bright, and those around it are dark" {
  set_time_limit(8m)
  var scene = Scene()
  scene.toggle_pin()
  scene.play(700)
  for at in [2, 14, 25] {
    place = scene.mailbox(beryl) + scene.twin.clubhouses[beryl].orbit.satellites[at].offset()
    scene.move_to(place)
    expect scene.is_framed(place)

    // This is blank paper, below a number of two digits.
    expect brightness(scene.color_at(place + vec2(1, 4.5))) > 215

    // Paper is pale, with more red than blue. The threads, which may show here, are blue.
    for side in [vec2(-24, 0), vec2(24, 0), vec2(0, -20), vec2(0, 20)] {
      expect scene.color_at(place + side).r < 150
    }
  }
}

test "a bag that's pinned before it has left its mailbox can be seen" {
  set_time_limit(8m)
  var scene = Scene()

  // When the bag that has stopped the post lands, the only bags are those that have just been sent.
  for frames in [543, 14] {
    scene.toggle_pin()
    scene.play(frames)
  }

  scene.toggle_pin()
  bag = scene.twin.post.bags.first_where(one => scene.twin.holds.stops(one.number))
    else panic("one is pinned")
  expect bag.progress == 0
  draw(scene.tab)
  ring = scene.color_at(scene.twin.place_of(bag) + vec2(0, -57.5))
  expect owner(ring) == bag.card.id.writer and brightness(ring) > 220
}
