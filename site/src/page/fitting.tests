import ../kit/frames { half_frame, orbit_corners }
import ../rules/routes { Network }

fn expect_room(width: Int, height: Int) {
  layout = layout_for(vec2(F32(width), F32(height)))
  expect (width, height, hides_nothing(layout) and layout.chart.zoom >= 0.66)
    == (width, height, true)
  for club in all_clubs {
    (label, mailbox) = (sights.label(layout, club), layout.chart.mailbox(club))
    cards = Area {
      low: layout.pixel_of(mailbox + orbit_corners.0 - half_frame),
      high: layout.pixel_of(mailbox + orbit_corners.1 + half_frame),
    }

    covers = rooms.for_words(layout)
    expect (width, height, covers.first_where(cover => cover.overlaps(cards)))
      == (width, height, none)
    expect label.high.x <= layout.window.x and sights.tally(layout, club).low.y >= -0.01
    for other in all_clubs.filter(one => one != club) {
      expect not label.overlaps(sights.island(layout, other))
        and not label.overlaps(sights.label(layout, other))
    }
  }

  // Each buoy begins at least a fiftieth of the window in from its edges.
  for route in Network().routes {
    buoy = layout.chart.to_window(layout.chart.arc(route).at(0.5))
    expect (buoy - 0.5).max_abs_component() < 0.48
  }
}

test "there's room for everything in small windows, from 320x568 and 667x360 up" {
  set_time_limit(8m)
  for width in 320..1100 by 7 {
    for height in (if width < 667 { 568 } else { 360 })..1100 by 11 { expect_room(width, height) }
  }
}

test "and in any that's larger" (wider: u16, taller: u16, is_on_its_side: Bool) {
  (width, height) = if is_on_its_side { (667, 360) } else { (320, 568) }
  expect_room(width + wider, height + taller)
}

test "no words give way on a laptop, and a tablet or a tall phone keeps what it can show" {
  for (window, wording) in [
    (vec2(960, 600), Wording.everything),
    (vec2(1280, 800), Wording.everything),
    (vec2(1366, 650), Wording.everything),
    (vec2(768, 1024), Wording.one_suggestion),
    (vec2(390, 760), Wording.one_suggestion),
  ] {
    expect layout_for(window).wording == wording and layout_for(window).chart.zoom >= 0.85
  }
}

test "the chart stays as it is in a window that has room for everything" {
  window = each(vec2(1440, 650), vec2(1920, 1080), vec2(412, 1200))
  expect layout_for(window).chart == Chart(window.x / window.y)
}

test "a window that's too small for any layout still gets a chart" {
  window = each(vec2(1, 1), vec2(200, 200), vec2(20, 900), vec2(3000, 40))
  expect layout_for(window) == Layout { window, chart: Chart(window.x / window.y), wording: :least }
}

// Each digit is a place in `Wording`, from 0 for everything to 3 for the least.
test "a window keeps all the words that fit around its whole chart, whatever the orbits need" {
  heights = [360, 375, 390, 430, 480, 568, 600, 650, 720, 768, 800, 900, 1080]
  for (width, expected) in [
    (320, "33333322"),
    (375, "33332232"),
    (412, "33332223"),
    (600, "33332222"),
    (667, "3333333333222"),
    (844, "3332333333332"),
    (932, "3332000000033"),
    (1024, "3332000000000"),
    (1280, "0000000000000"),
  ] {
    layouts = heights[heights.size - expected.size..].map(
      height => layout_for(vec2(F32(width), F32(height)))
    )
    expect (width, layouts.map(layout => "{Int(layout.wording)}").join("")) == (width, "{expected}")
  }
}
