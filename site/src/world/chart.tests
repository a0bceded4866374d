import ../rules/clubs { all_clubs }

test "in any window, the clubs are in view and clear of each other" {
  for aspect in [0.3, 0.46, 0.84, 0.85, 1.0, 1.6, 2.2, 4.0] {
    chart = Chart(F32(aspect))
    expect (chart.size.x / chart.size.y - F32(aspect)).abs() < 0.001
    for club in all_clubs {
      margin = chart.size / 2 - chart.mailbox(club).abs()
      expect margin.x > 120 and margin.y > 120
      for other in 0..club {
        expect (chart.mailbox(club) - chart.mailbox(other)).length() > 230
      }
    }
  }
}

test "a route's arc joins its two mailboxes, and bows by its pull" {
  chart = Chart(1.6)
  arc = chart.arc(Route { ends: Pair { low: 1, high: 4 }, pull: vec2(0, 80) })
  expect arc.at(0) == chart.mailbox(1) and (arc.at(1) - chart.mailbox(4)).length() < 0.01
  expect ((arc.at(0.5) - arc.from.mix(arc.to, 0.5)).length() - 80).abs() < 0.01
  expect (arc.reversed().at(0.2) - arc.at(0.8)).length() < 0.01
}

test "a board's first cell is at its bottom left, and the tables run from left to right" {
  chart = Chart(1.6)
  corner = chart.cell(2, 1, Cell { column: 0, row: 0 }) - chart.board(2, 1)
  expect (corner - vec2(-16, 12.8)).length() < 0.01
  expect chart.board(2, 0).x < chart.board(2, 1).x < chart.board(2, 2).x
}

test "a chart that has shrunk keeps its islands, and the picture and the pointer agree on it" {
  whole = Chart(1.6)
  chart = whole.shrunk(0.8, vec2(0.25, 0.5))
  expect chart.mailbox(3) == whole.mailbox(3)
  expect chart.camera().top_left == vec2(-400, -500) and chart.camera().size == vec2(1600, 1000)
  expect chart.to_window(vec2(400, 250)) == vec2(0.5, 0.75)
  expect chart.from_window(vec2(0.5, 0.75)) == vec2(400, 250)
  expect chart.to_window(vec2(1100, 0)).x < 0.98 and chart.to_window(vec2(-410, 0)).x < 0
}
