// The mail routes, and the way that a card takes across them.
import shading { Vec2, vec2 }
import ./clubs { Club, club_count }
import ./signposts { Signposts, lead_everywhere, legs_by }
import ./ways

pub const shortest_delay: F32 = 2
pub const longest_delay: F32 = 24
pub const longest_pull: F32 = 220

// The two clubs that a route joins, in either direction.
pub data Pair { low: Club, high: Club } where low < high

pub fn Pair.of_clubs(a: Club, b: Club) -> Pair? {
  if a == b { none } else { Pair { low: min(a, b), high: max(a, b) } }
}

// `pull` is how far the route's middle has been stretched from a straight line, with x along that
// line and y across it. A closed route takes no more bags, but those on it finish their journey.
pub data Route { ends: Pair, pull: Vec2 = Vec2.zero(), is_open: Bool = true }

// How many seconds a bag takes, in fair weather. It doesn't depend on the size of the window.
pub fn Route.delay(self) -> F32 {
  claim if is_in_reach(@pull) { shortest_delay <= result <= longest_delay + 0.01 }

  shortest_delay + (longest_delay - shortest_delay) * (@pull.length() / longest_pull).powi(2)
}

// This allows a little for rounding.
spec fn is_in_reach(pull: Vec2) -> Bool { pull.length() <= longest_pull + 0.01 }

// How far to pull a route to give it this delay.
pub fn pull_for(delay: F32) -> F32 {
  longest_pull * max((delay - shortest_delay) / (longest_delay - shortest_delay), 0).sqrt()
}

pub type Network { pub readonly routes: List<Route> }
  // No club is ever cut off.
  claim is_connected(@routes)
  // Two clubs have one route at most, so closing it leaves no other.
  claim every i, a in @routes {
    every j, b in @routes { i == j or a.ends != b.ends }
  }
  // No route is stretched past the longest delay.
  claim every route in @routes { is_in_reach(route.pull) }

// Whether there's a route between the two clubs, open or closed.
pub spec fn has_route(routes: [Route], a: Club, b: Club) -> Bool {
  any route in routes { is_between(route.ends, a, b) }
}

// Whether an open route runs between the two clubs.
pub spec fn joins(routes: [Route], a: Club, b: Club) -> Bool {
  any route in routes { route.is_open and is_between(route.ends, a, b) }
}

pub spec fn is_between(ends: Pair, a: Club, b: Club) -> Bool {
  (ends.low == a and ends.high == b) or (ends.low == b and ends.high == a)
}

// Whether open routes lead from one club to the other, in this many legs or fewer.
pub spec fn can_reach(routes: [Route], from: Club, to: Club, legs: Int) -> Bool {
  if from == to { return true }
  legs > 0 and any next in 0..club_count {
    joins(routes, from, next) and can_reach(routes, next, to, legs - 1)
  }
}

// A way that visits no club twice has five legs at most.
pub spec fn is_connected(routes: [Route]) -> Bool {
  every from in 0..club_count {
    every to in 0..club_count { can_reach(routes, from, to, club_count - 1) }
  }
}

// A ring of quick routes, with three slower ones across it for replies to overtake.
pub fn Network.new() -> Network {
  Network {
    routes: [
      route(0, 1, pull: -25),
      route(1, 2, pull: -35),
      route(2, 3, pull: -25),
      route(3, 4, pull: -40),
      route(4, 5, pull: -30),
      route(0, 5, pull: 40),
      route(0, 3, pull: 80),
      route(1, 5, pull: -125),
      route(2, 4, pull: 155),
    ],
  }
}

fn route(low: Club, high: Club, pull: F32) -> Route {
  Route { ends: Pair { low, high }, pull: vec2(0, pull) }
}

pub fn Network.route(self, ends: Pair) -> Route? {
  @routes.first_where(route => route.ends == ends)
}

pub fn Network.is_open(self, ends: Pair) -> Bool {
  claim result == joins(@routes, ends.low, ends.high)

  @route(ends)?.is_open == true
}

// A new route is nearly straight. One that was closed comes back as it was.
pub fn Network.open(edit self, ends: Pair) {
  claim every a in 0..club_count {
    every b in 0..club_count {
      joins(@routes, a, b) == (joins(old @routes, a, b) or is_between(ends, a, b))
    }
  }

  if @route(ends) is none { @routes.push(route(ends.low, ends.high, pull: 20)) }
  @routes = with_route(@routes, ends, is_open: true)
  proof stays_connected(old @routes, @routes)
}

// Returns false, and leaves the route open, if some clubs have no other way to reach each other.
pub fn Network.close(edit self, ends: Pair) -> Bool {
  claim result == is_connected((old @routes).filter(route => route.ends != ends))
  claim if not result { identical(self, old self) }
  claim if result {
    every a in 0..club_count {
      every b in 0..club_count {
        joins(@routes, a, b) == (joins(old @routes, a, b) and not is_between(ends, a, b))
      }
    }
  }

  rest = with_route(@routes, ends, is_open: false)
  proof stays_connected(rest, @routes.filter(route => route.ends != ends))
  proof stays_connected(@routes.filter(route => route.ends != ends), rest)
  if not ways.reach_everywhere(rest) { return false }
  @routes = rest
  true
}

fn with_route(routes: [Route], ends: Pair, is_open: Bool) -> List<Route> {
  routes.map(route => if route.ends == ends { Route { ..route, is_open } } else { route })
}

pub fn Network.stretch(edit self, ends: Pair, pull: Vec2) {
  require is_a_distance(pull)
  claim every a in 0..club_count {
    every b in 0..club_count { joins(@routes, a, b) == joins(old @routes, a, b) }
  }

  for edit route in @routes {
    if route.ends == ends { route.pull = limited(pull) }
  }

  proof stays_connected(old @routes, @routes)
}

// This is far more than any drag. It's here for a NaN, which would stop a route's bags for good.
fn is_a_distance(pull: Vec2) -> Bool { pull.x.abs() <= 1e12 and pull.y.abs() <= 1e12 }

fn limited(pull: Vec2) -> Vec2 {
  claim if is_a_distance(pull) { is_in_reach(result) }

  pull * (longest_pull / max(pull.length(), longest_pull))
}

pub fn Network.signposts(self) -> Signposts {
  claim lead_everywhere(result)

  // They point only along open routes, and there's no way that has fewer legs.
  claim every from in 0..club_count {
    every to in 0..club_count { from == to or joins(@routes, from, result[from][to]) }
  }

  claim every from in 0..club_count {
    every to in 0..club_count {
      every legs in 0..club_count {
        if can_reach(@routes, from, to, legs) { legs_by(result, from, to) <= legs }
      }
    }
  }

  claim never panics

  ways.first_stops(@routes)
}

proof fn stays_connected(before: [Route], after: [Route]) {
  require every a in 0..club_count {
    every b in 0..club_count {
      if joins(before, a, b) { joins(after, a, b) }
    }
  }

  claim if is_connected(before) { is_connected(after) }

  prove every from in 0..club_count {
    every to in 0..club_count {
      if can_reach(before, from, to, club_count - 1) { can_reach(after, from, to, club_count - 1) }
    }
  } by {
    still_reaches(before, after, from, to, club_count - 1)
  }
}

proof fn still_reaches(before: [Route], after: [Route], from: Club, to: Club, legs: Int) {
  require every a in 0..club_count {
    every b in 0..club_count {
      if joins(before, a, b) { joins(after, a, b) }
    }
  }

  require can_reach(before, from, to, legs)
  claim can_reach(after, from, to, legs)
  decreases max(legs, 0)

  if from != to {
    prove every next in 0..club_count {
      if can_reach(before, next, to, legs - 1) { can_reach(after, next, to, legs - 1) }
    } by {
      still_reaches(before, after, next, to, legs - 1)
    }
  }
}
