// The mail routes, and the way that a card takes across them.
import shading { Vec2, vec2 }
import ./bag { Signposts }
import ./clubs { Club, all_clubs, club_count }

pub const shortest_delay: F32 = 2
pub const longest_delay: F32 = 24
pub const longest_pull: F32 = 220

// The two clubs that a route joins, in either direction.
pub data Pair { low: Club, high: Club } where low < high

pub fn Pair.of_clubs(a: Club, b: Club) -> Pair? {
  if a == b { none } else { Pair { low: min(a, b), high: max(a, b) } }
}

// `pull` is how far the route's middle has been stretched from a straight line, with x along that
// line and y across it. A closed route takes no more bags, but those on it finish their journey.
pub data Route { ends: Pair, pull: Vec2 = Vec2.zero(), is_open: Bool = true }

// How many seconds a bag takes, in fair weather. It doesn't depend on the size of the window.
pub fn Route.delay(self) -> F32 {
  shortest_delay + (longest_delay - shortest_delay) * (@pull.length() / longest_pull).powi(2)
}

// How far to pull a route to give it this delay.
pub fn pull_for(delay: F32) -> F32 {
  longest_pull * max((delay - shortest_delay) / (longest_delay - shortest_delay), 0).sqrt()
}

pub type Network { pub readonly routes: List<Route> }

// A ring of quick routes, with three slower ones across it for replies to overtake.
pub fn Network.new() -> Network {
  Network {
    routes: [
      route(0, 1, pull: -25),
      route(1, 2, pull: -35),
      route(2, 3, pull: -25),
      route(3, 4, pull: -40),
      route(4, 5, pull: -30),
      route(0, 5, pull: 40),
      route(0, 3, pull: 80),
      route(1, 5, pull: -125),
      route(2, 4, pull: 155),
    ],
  }
}

fn route(low: Club, high: Club, pull: F32) -> Route {
  Route { ends: Pair { low, high }, pull: vec2(0, pull) }
}

pub fn Network.route(self, ends: Pair) -> Route? {
  @routes.first_where(route => route.ends == ends)
}

pub fn Network.is_open(self, ends: Pair) -> Bool { @route(ends)?.is_open == true }

// A new route is nearly straight. One that was closed comes back as it was.
pub fn Network.open(edit self, ends: Pair) {
  if @route(ends) is none { @routes.push(route(ends.low, ends.high, pull: 20)) }
  @set_open(ends, true)
}

// Returns false, and leaves the route open, if some clubs have no other way to reach each other.
pub fn Network.close(edit self, ends: Pair) -> Bool {
  @set_open(ends, false)
  if @ways().all(row => row.all(way => way is not none)) { return true }
  @set_open(ends, true)
  false
}

fn Network.set_open(edit self, ends: Pair, is_open: Bool) {
  for edit route in @routes {
    if route.ends == ends { route.is_open = is_open }
  }
}

pub fn Network.stretch(edit self, ends: Pair, pull: Vec2) {
  for edit route in @routes {
    if route.ends == ends {
      route.pull = pull * (longest_pull / max(pull.length(), longest_pull))
    }
  }
}

// The post goes by the fewest legs, and only then by the quickest. So a direct route is used
// however slow it is, which is what lets a reply get there first.
data Way { legs: Int, seconds: F32, first_stop: Club }

fn Way.is_better_than(self, other: Way?) -> Bool {
  best = other else return true
  @legs < best.legs or (@legs == best.legs and @seconds < best.seconds)
}

// The best way between every two clubs, by the method of Floyd and Warshall.
fn Network.ways(self) -> [[Way?; club_count]; club_count] {
  var ways: [[Way?; club_count]; club_count] = [[none; club_count]; club_count]
  for club in all_clubs {
    ways[club][club] = Way { legs: 0, seconds: 0, first_stop: club }
  }

  for route in @routes.filter(route => route.is_open) {
    (low, high) = (route.ends.low, route.ends.high)
    ways[low][high] = Way { legs: 1, seconds: route.delay(), first_stop: high }
    ways[high][low] = Way { legs: 1, seconds: route.delay(), first_stop: low }
  }

  for via in all_clubs {
    for from in all_clubs {
      for to in all_clubs {
        first = ways[from][via] else continue
        rest = ways[via][to] else continue
        way = Way { ..first, legs: first.legs + rest.legs, seconds: first.seconds + rest.seconds }
        if way.is_better_than(ways[from][to]) { ways[from][to] = way }
      }
    }
  }

  ways
}

pub fn Network.signposts(self) -> Signposts {
  var signposts: Signposts = [[0; club_count]; club_count]
  for from, row in @ways() {
    for to, way in row {
      signposts[from][to] = way?.first_stop else panic("a club is cut off")
    }
  }

  signposts
}
