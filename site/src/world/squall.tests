test "the squall slows what's under it, but never stops it, and leaves the rest alone" {
  (squall, chart) = (Squall {}, Chart(1.6))
  expect 0 < squall.pace_at(squall.place(chart) + vec2(30, -30), chart) < 0.1
  expect squall.pace_at(squall.place(chart) + vec2(90, 0), chart) > 0.999
}

test "wherever it's left, it drifts back and tours all round the ring" {
  var squall = Squall { spot: vec2(-1.3, 1.6) }, quarters = Set<(Bool, Bool)>()
  for second in 0..400 {
    squall.step(1)
    if second < 100 { continue }
    expect squall.spot.length() < 1
    quarters.add((squall.spot.x > 0, squall.spot.y > 0))
  }

  expect quarters.size == 4
}

test "it isn't pushed out of view, even if the chart is off to one side" {
  chart = Chart(1.6).shrunk(0.8, vec2(0.25, 0.5))
  var squall = Squall {}
  for (toward, edge) in [(vec2(-1, 0), -310), (vec2(1, 0), 1110)] {
    for _ in 0..60 { squall.push(toward, chart) }
    expect (squall.place(chart).x - F32(edge)).abs() < 0.01
  }
}
