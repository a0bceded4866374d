// The room that things on the chart take up in the window, in pixels.
import shading { Vec2, vec2 }
import ../rules/clubs { Club, Counts, all_clubs, club_count }
import ../rules/routes { Pair, Route }
import ../world/orbit
import ../world/world { widest_swerve }
import ./area { Area }
import ./layout { Layout }
import ./type_size

// A club's mailbox and boards lie within this much of the chart, from its name up to its flag.
const club_size = vec2(138, 119)

// The frame reaches this far from the middle of a card or a bag, with its dark edge.
const frame_reach = vec2(27, 23)

// What the words must leave in sight. That takes in the straight routes round the ring, since a
// route with the shortest delay has no bend to dodge them by.
pub fn all(layout: Layout) -> List<Area> {
  ring = all_clubs.filter_map(club => Pair.of_clubs(club, (club + 1) % club_count))
  all_clubs.flat_map(club => [island(layout, club), label(layout, club), held_cards(layout, club)])
    + ring.flat_map(ends => bags_on(layout, Route { ends }))
}

// A club's mailbox and boards.
pub fn island(layout: Layout, club: Club) -> Area {
  Area(layout.pixel_of(layout.chart.name_of(club)), club_size * layout.scale(), vec2(0.5, 1))
}

fn held_cards(layout: Layout, club: Club) -> Area {
  mailbox = layout.chart.mailbox(club)
  framed(layout, mailbox + orbit.top_left, mailbox + orbit.bottom_right)
}

// A route's buoy and bags, a short stretch at a time.
pub fn bags_on(layout: Layout, route: Route) -> List<Area> {
  arc = layout.chart.arc(route)
  List.filled_by(24, at => {
    (from, to) = (arc.at(F32(at) / 24), arc.at(F32(at + 1) / 24))
    framed(layout, from.min(to) - widest_swerve, from.max(to) + widest_swerve)
  })
}

// The room for the frame, wherever it is between these corners on the chart. On a small chart its
// lines are up to a pixel thicker.
fn framed(layout: Layout, low: Vec2, high: Vec2) -> Area {
  Area {
    low: layout.pixel_of(low - frame_reach) - 1,
    high: layout.pixel_of(high + frame_reach) + 1,
  }
}

// A cascade's count, such as "28 opened", is one line of some 5 ems.
pub fn tally(layout: Layout, club: Club) -> Area {
  at = layout.pixel_of(layout.chart.tally_of(club))
  Area(at, vec2(5, 1.2) * type_size.tally(layout), vec2(0.5, 0.5))
}

// A club's name and its longest counts. In style.css the name is 1.5 ems high, and a line of counts
// 1.1. Six counts of three digits are as wide as they get, since longer ones have smaller type, and
// those that wrap have a `max-width` of just under 8.
pub fn label(layout: Layout, club: Club) -> Area {
  label_of_size(layout, club, if layout.wraps_counts() { vec2(8, 3.7) } else { vec2(11.8, 2.6) })
}

// As much of that room as these counts may take. A digit is 0.54 ems wide, and the five spaces 2.2.
pub fn label_with(layout: Layout, club: Club, counts: Counts) -> Area {
  ems = vec2(F32(counts.sum(count => "{count}".size)) * 0.54 + 2.2, 2.6)
  room = label(layout, club)
  is_too_wide = ems.x * type_size.label(layout) > room.high.x - room.low.x
  if is_too_wide { room } else { label_of_size(layout, club, ems) }
}

fn label_of_size(layout: Layout, club: Club, ems: Vec2) -> Area {
  Area(layout.pixel_of(layout.chart.name_of(club)), ems * type_size.label(layout), vec2(0.5, 0))
}
