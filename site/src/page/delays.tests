import ../kit/frames { half_frame }
import ../rules/bag { Bag }
import ../rules/clubs { club_count }
import ./fitting

fn expect_in_sight(area: Area, layout: Layout) {
  expect (layout.window, rooms.for_words(layout).first_where(cover => cover.overlaps(area)))
    == (layout.window, none)
  expect area.low.x >= 0 and area.high.x <= layout.window.x
  expect area.low.y >= 0 and area.high.y <= layout.window.y
}

// Sets the delay as the list does, and then looks at the buoy, the delay, and the frame of a bag
// that goes each way along the route.
fn expect_set_in_sight(edit world: World, ends: Pair, seconds: Int, layout: Layout) {
  set(edit world, ends, F32(seconds), layout)
  route = world.network.route(ends) else panic("it's open")
  expect (route.delay() - F32(seconds)).abs() < 0.01
  delay = placed(world, layout).first_where(one => one.ends == ends)
  expect (layout.window, ends, delay?.words) == (layout.window, ends, "{seconds} s")
  expect_in_sight(delay?.area else panic("it's shown"), layout)

  var places: List<Vec2> = [layout.chart.arc(route).at(0.5)]
  for (from, to) in [(ends.low, ends.high), (ends.high, ends.low)] {
    for step in 0..=40 {
      card = world.logbook.cards[(step + seconds) % world.logbook.cards.size]
      places.push(world.place_of(Bag {
        card,
        addressees: [to],
        from,
        to,
        progress: F32(step) / 40,
      }))
    }
  }

  for place in places {
    (low, high) = (layout.pixel_of(place - half_frame), layout.pixel_of(place + half_frame))
    expect_in_sight(Area { low, high }, layout)
  }
}

test "in small windows, any route stays in sight as its slider goes up and down" {
  set_time_limit(8m)
  opening = World.under_way()
  for width in [320, 390, 483, 500, 600, 667, 760, 844, 960, 1024, 1280] {
    for height in [360, 375, 430, 480, 568, 600, 720, 800] {
      if width < 667 and height < 568 { continue }
      layout = fitting.layout_for(vec2(F32(width), F32(height)))
      for high in 0..club_count {
        for low in 0..high {
          var world = copy opening
          world.resize(layout.chart)
          world.open_route(Pair { low, high })
          for seconds in List.filled_by(23, k => k + 2) + [2, 24, 3] {
            expect_set_in_sight(edit world, Pair { low, high }, seconds, layout)
          }
        }
      }
    }
  }
}

type Seconds = Int where 2 <= it <= 24

test "and so it does in any window, wherever its buoy had been pulled" (
  wider: u8,
  taller: u8,
  is_on_its_side: Bool,
  changes: [(Pair, i8, i8, Seconds); 20],
) {
  set_time_limit(8m)
  least = if is_on_its_side { vec2(667, 360) } else { vec2(320, 568) }
  layout = fitting.layout_for(
    least + vec2(F32(wider), F32(taller)).map(more => (more * more / 40).floor())
  )
  var opening = World.under_way()
  opening.resize(layout.chart)
  for (ends, along, across, seconds) in changes {
    var world = copy opening
    world.open_route(ends)
    world.stretch(ends, vec2(F32(along), F32(across)))
    expect_set_in_sight(edit world, ends, seconds, layout)
  }
}

test "a delay that moves off a pinned bag's number doesn't go under any words" (
  wider: u8,
  is_on_its_side: Bool,
  delays: [Seconds; 9],
) {
  set_time_limit(8m)
  layout =
    fitting.layout_for((if is_on_its_side { vec2(667, 360) } else { vec2(320, 568) }) + F32(wider))
  var world = World.under_way()
  world.resize(layout.chart)
  for at, route in copy world.network.routes {
    set(edit world, route.ends, F32(delays[at]), layout)
  }

  for _ in 0..30 {
    _ = world.step(0.2)
    for bag in world.post.bags { world.holds.pin(bag.number) }
    for delay in placed(world, layout) { expect_in_sight(delay.area, layout) }
    world.holds.unpin_all()
  }
}

test "a route goes on bowing the same way while there's room for it" {
  layout = fitting.layout_for(vec2(1280, 800))
  var world = World(1)
  world.resize(layout.chart)
  (ends, pulled) = (Pair { low: 1, high: 4 }, each(vec2(30, -40), vec2(0, 50)))
  world.open_route(ends)
  world.stretch(ends, pulled)
  set(edit world, ends, 24, layout)
  expect ((world.network.route(ends)?.pull else Vec2.zero()) - pulled * 4.4).length() < 0.01
}
