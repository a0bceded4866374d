// Which way a route bends for a delay that the list sets, and where each delay is written, in
// pixels.
import math { tau }
import shading { Vec2, direction, vec2 }
import ../rules/clubs { all_clubs }
import ../rules/routes { Pair, Route, pull_for }
import ../world/world { World }
import ./area { Area }
import ./layout { Layout }
import ./rooms
import ./sights
import ./type_size

// How far a delay is from its buoy, on the chart.
const from_buoy = vec2(27, 19)

// A bag's number is within this much of the chart, wherever its sack swings.
const number_size = vec2(30, 26)

// One that has to move tries the far side of its buoy first. These are shares of a turn.
const turns: [F32; 8] = [0.5, 0.375, 0.625, 0.25, 0.75, 0.125, 0.875, 0]

pub data Delay { key ends: Pair, words: Text, area: Area }

// The route keeps bowing the same way, unless that would hide its buoy, its delay or its bags, or
// leave no room to write the delay. Then it tries the opposite way, and straight out to either
// side.
pub fn set(edit world: World, ends: Pair, seconds: F32, layout: Layout) {
  route = copy (world.network.route(ends) else return)
  way = route.pull.normalize() else vec2(0, 1)
  pulls = [way, way * -1, vec2(0, 1), vec2(0, -1)].map(one => one * pull_for(seconds))
  best = pulls.min_by(pull => {
    world.stretch(ends, pull)
    is_left_out = not placed(world, layout).any(delay => delay.ends == ends)
    (hidden_parts(Route { ..route, pull }, layout), is_left_out)
  })

  world.stretch(ends, best else panic("there are four"))
}

fn hidden_parts(route: Route, layout: Layout) -> Int {
  parts = sights.bags_on(layout, route) + [beside_buoy(route, layout, turn: 0, reach: 1).area]
  parts.count(area => not rooms.leave_clear(layout, area))
}

pub fn placed(world: World, layout: Layout) -> List<Delay> {
  // No delay lies on a club's name and counts, or on the number of a bag that's held up.
  claim every delay in result { is_clear(delay, numbers(world, layout)) }

  open = world.network.routes.filter(route => route.is_open)
  kept_clear = numbers(world, layout)
  usual = open.map(route => beside_buoy(route, layout, turn: 0, reach: 1))

  // One that moves keeps off the words, the mailboxes, the boards and the other delays too.
  var taken = all_clubs.map(club => sights.island(layout, club)), found = List<Delay>()
  taken.append(usual.filter(delay => is_clear(delay, kept_clear)).map(delay => delay.area))
  for at, route in open {
    invariant every delay in found { is_clear(delay, kept_clear) }

    if is_clear(usual[at], kept_clear) {
      found.push(usual[at])
      continue
    }

    others = [1, 1.8, 2.6].flat_map(
      reach => turns.map(turn => beside_buoy(route, layout, turn, F32(reach)))
    )
    moved = others.first_where(
      delay => is_clear(delay, kept_clear)
        and is_clear(delay, taken)
        and rooms.leave_clear(layout, delay.area)
    ) else continue
    taken.push(moved.area)
    found.push(moved)
  }

  found
}

fn is_clear(delay: Delay, areas: [Area]) -> Bool {
  not areas.any(area => area.overlaps(delay.area))
}

fn numbers(world: World, layout: Layout) -> List<Area> {
  held_up = world.post.bags.filter(bag => world.holds.stops(bag.number))
  all_clubs.map(club => sights.label_with(layout, club, world.post.mailboxes[club].diary.counts))
    + held_up.map(
      bag => Area(
        layout.pixel_of(world.place_of(bag)),
        number_size * layout.scale(),
        vec2(0.5, 0.5),
      )
    )
}

// With no turn, it's on the outside of its route's curve.
fn beside_buoy(route: Route, layout: Layout, turn: F32, reach: F32) -> Delay {
  arc = layout.chart.arc(route)
  across = arc.heading(0.5).perpendicular()
  outward = across * (if across.dot(arc.bow) < 0 { -1 } else { 1 })
  at = layout.pixel_of(arc.at(0.5) + outward.rotate(direction(turn * tau)) * from_buoy * reach)
  words = "{route.delay().to_fixed(0)} s"
  size = vec2(F32(words.size) * 0.5, 1.45) * type_size.delay(layout)
  Delay { ends: route.ends, words, area: Area(at, size, vec2(0.5, 0.5)) }
}
