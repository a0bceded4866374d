// The search for a window's layout. First the words give way until they fit around the clubs on the
// whole chart. Then the chart moves or shrinks, if it has to, until they hide nothing.
import shading { Vec2, vec2 }
import ../rules/clubs { all_clubs }
import ../world/chart { Chart }
import ./area { Area }
import ./layout { Layout, Wording }
import ./rooms
import ./sights

// A window that's too small for any layout gets the whole chart.
pub fn layout_for(window: Vec2) -> Layout {
  spec whole_chart = Chart(window.x / window.y)
  claim hides_nothing(result) or identical(result.chart, whole_chart)

  // The orbits cost a window none of its words.
  claim every wording: Wording {
    if allows_wording(Layout { window, chart: whole_chart, wording }) {
      Int(result.wording) <= Int(wording)
    }
  }

  chart = Chart(window.x / window.y)
  wording = Wording.all.first_where(wording => allows_wording(Layout { window, chart, wording }))
  whole = Layout { window, chart, wording: wording else :least }
  if hides_nothing(whole) { return whole }
  for percent in reverse 40..=100 {
    zoom = F32(percent) / 100
    shift = least_shift(Layout { ..whole, chart: chart.shrunk(zoom, chart.middle) }) else continue
    moved = Layout { ..whole, chart: chart.shrunk(zoom, chart.middle + shift / window) }
    if hides_nothing(moved) { return moved }
  }

  whole
}

// This decides which words there are: they have to be clear of each other, and of each club's
// mailbox, boards and label. It leaves out the orbits, the routes and a passing message, since it's
// the chart that makes room for those, and no words give way for them.
fn allows_wording(layout: Layout) -> Bool {
  if layout.is_slim() and layout.wording.has_subtitle { return false }
  if layout.chart.is_upright and layout.wording.has_every_suggestion { return false }
  var taken = List<Area>()
  for words in rooms.for_words(layout, with_message: false) {
    if taken.any(other => other.overlaps(words)) { return false }
    taken.push(words)
  }

  all_clubs.all(club => {
    (island, label) = (sights.island(layout, club), sights.label(layout, club))
    label.low.x >= 0
      and label.high.y <= layout.window.y
      and not taken.any(words => words.overlaps(island) or words.overlaps(label))
  })
}

// This decides where the chart goes, and takes in all that `allows_wording` leaves out.
fn hides_nothing(layout: Layout) -> Bool {
  words = rooms.for_words(layout)
  allows_wording(layout)
    and not sights.all(layout).any(sight => words.any(cover => cover.overlaps(sight)))
}

// The shortest move of the chart that leaves no sight under any words. It keeps them in the window,
// and the cascades' counts too.
fn least_shift(layout: Layout) -> Vec2? {
  in_sight = sights.all(layout)

  // These two are areas of moves: those that keep to the window, and those that hide a sight.
  var leeway = Area { low: layout.window * -1, high: layout.window }
  for area in in_sight + all_clubs.map(club => sights.tally(layout, club)) {
    leeway.low = leeway.low.max(area.low * -1)
    leeway.high = leeway.high.min(layout.window - area.high)
  }

  barred = rooms.for_words(layout)
    .flat_map(cover => in_sight.map(sight => moves_under(cover, sight)))
    .filter(area => area.overlaps(leeway))

  // In each direction, the shortest move is either nothing or just to the edge of one of those.
  edges = [Vec2.zero(), leeway.low, leeway.high] + barred.flat_map(area => [area.low, area.high])
  across = edges.map(edge => edge.x).filter(x => leeway.low.x <= x <= leeway.high.x)
  down = edges.map(edge => edge.y).filter(y => leeway.low.y <= y <= leeway.high.y)
  across
    .flat_map(x => down.map(y => vec2(x, y)))
    .filter(shift => not barred.any(area => area.overlaps(Area { low: shift, high: shift })))
    .min_by(shift => shift.length())
}

// A tenth of a pixel allows for rounding.
fn moves_under(cover: Area, sight: Area) -> Area {
  Area { low: cover.low - sight.high - 0.1, high: cover.high - sight.low + 0.1 }
}
