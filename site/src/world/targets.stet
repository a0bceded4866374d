// What's under the pointer.
import shading { Vec2, vec2 }
import ../rules/card { CardId }
import ../rules/clubs { Club, all_clubs }
import ../rules/routes { Pair }
import ./chart { Arc }
import ./squall
import ./world { World }

pub type Target = bag(Int) | card(Club, CardId) | route(Pair) | club(Club) | squall | nothing

// Small things come before the large ones that they overlap. `reach` is 1.0 for a mouse, and more
// for a finger, which still takes a buoy that it's right on before a bag that's only near.
pub fn at(world: World, place: Vec2, reach: F32) -> Target {
  for slack in [1, reach] {
    if bag_near(world, place, 13 * slack) is some(bag) { return :bag(bag) }
    if buoy_near(world, place, 14 * slack) is some(ends) { return :route(ends) }
  }

  if card_near(world, place) is some(card) { return card }
  if bag_near(world, place, 27 * reach) is some(bag) { return :bag(bag) }
  if is_on_cloud(world, place) { return :squall }
  if club_near(world, place) is some(club) { return :club(club) }
  if route_near(world, place, 10 * reach) is some(ends) { return :route(ends) }
  :nothing
}

// A bag is taken by its sack or by its carrier, which is just above. If the bag or the press is at
// a mailbox, the press is meant for the club, so the bag is left alone unless it's pinned.
fn bag_near(world: World, place: Vec2, radius: F32) -> Int? {
  is_on_mailbox = all_clubs.any(club => (world.chart.mailbox(club) - place).length() < 26)
  takeable = world.post.bags.filter(
    bag => world.holds.stops(bag.number) or (0.08 < bag.progress < 0.92 and not is_on_mailbox)
  )
  nearest(takeable, bag => (world.place_of(bag) - vec2(0, 10) - place).length(), radius)?.number
}

fn card_near(world: World, place: Vec2) -> Target? {
  for clubhouse in world.clubhouses {
    from_mailbox = place - world.chart.mailbox(clubhouse.club)
    waiting = clubhouse.orbit.satellites.filter(satellite => satellite.radius > 40)
    found = nearest(waiting, satellite => (satellite.offset() - from_mailbox).length(), 18)
    if found is some(satellite) { return :card(clubhouse.club, satellite.card.id) }
  }

  none
}

// Only the cloud counts, and not the rain, so that a club under it can still be reached.
fn is_on_cloud(world: World, place: Vec2) -> Bool {
  cloud = world.squall.place(world.chart) - vec2(0, squall.cloud_height + 12)
  ((place - cloud) / vec2(80, 38)).length() < 1
}

// A club takes in its island and the boards below it.
pub fn club_near(world: World, place: Vec2) -> Club? {
  nearest(all_clubs, club => (world.chart.mailbox(club) + vec2(0, 20) - place).length(), 78)
}

fn buoy_near(world: World, place: Vec2, radius: F32) -> Pair? {
  open = world.network.routes.filter(route => route.is_open)
  nearest(open, route => (world.chart.arc(route).at(0.5) - place).length(), radius)?.ends
}

fn route_near(world: World, place: Vec2, radius: F32) -> Pair? {
  open = world.network.routes.filter(route => route.is_open)
  nearest(open, route => distance_to(world.chart.arc(route), place), radius)?.ends
}

fn distance_to(arc: Arc, place: Vec2) -> F32 {
  var least: F32 = 1e9
  for k in 0..=100 { least = min(least, (arc.at(F32(k) / 100) - place).length()) }
  least
}

fn nearest<T: Copy>(items: [T], distance: fn(T) -> F32, radius: F32) -> T? {
  var found: T? = none, least = radius
  for item in items {
    away = distance(item)
    if away < least { (found, least) = (item, away) }
  }

  found
}
