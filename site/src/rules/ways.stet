// The best way between every two clubs, by the method of Floyd and Warshall.
import ./clubs { Club, club_count }
import ./routes { Route, can_reach, is_connected, joins }
import ./signposts { Signposts, legs_by, legs_up_to }

part proofs/ways

// The post goes by the fewest legs, and only then by the quickest. So a direct route is used
// however slow it is, which is what lets a reply get there first.
data Way { legs: Int, seconds: F32, first_stop: Club }

type Ways = [[Way?; club_count]; club_count]

fn Way.is_better_than(self, other: Way?) -> Bool {
  best = other else return true
  @legs < best.legs or (@legs == best.legs and @seconds < best.seconds)
}

// Whether every club has a way to every other.
pub fn reach_everywhere(routes: [Route]) -> Bool {
  claim result == is_connected(routes)

  ways = best_ways(routes)
  prove every from: Club {
    every to: Club {
      (ways[from][to] is not none) == can_reach(routes, from, to, club_count - 1)
    }
  } by {
    none_is_shorter(ways, routes, from, to, club_count - 1)
    if ways[from][to] is not none {
      no_way_is_long(ways, routes, from, to)
      can_be_flown(ways, routes, from, to, club_count - 1)
    }
  }

  ways.all(row => row.all(way => way is not none))
}

pub fn first_stops(routes: [Route]) -> Signposts {
  proved require is_connected(routes)
  claim every from: Club {
    every to: Club { from == to or joins(routes, from, result[from][to]) }
  }

  claim every from: Club {
    every to: Club {
      every legs in 0..club_count {
        if can_reach(routes, from, to, legs) { legs_by(result, from, to) <= legs }
      }
    }
  }

  claim never panics

  ways = best_ways(routes)
  prove every from: Club {
    every to: Club { ways[from][to] is not none }
  } by {
    none_is_shorter(ways, routes, from, to, club_count - 1)
  }

  var signposts: Signposts = [[0; club_count]; club_count]
  for from in 0..club_count {
    for to in 0..club_count {
      signposts[from][to] = ways[from][to]?.first_stop else panic("a club is cut off")
    }
  }

  prove every from: Club {
    every to: Club {
      every legs in 0..club_count {
        if can_reach(routes, from, to, legs) { legs_by(signposts, from, to) <= legs }
      }
    }
  } by {
    none_is_shorter(ways, routes, from, to, legs)
    signposts_follow(ways, routes, signposts, from, to, club_count)
  }

  signposts
}

fn best_ways(routes: [Route]) -> Ways {
  claim are_best(result, routes)
  claim never panics

  var ways = direct_ways(routes)
  for via in 0..club_count {
    // No way can be shortened by going through a club that has had its turn.
    invariant are_real(ways, routes) and are_within(ways, 1 << via)
    invariant every done in 0..via { have_no_shortcut(ways, done) }

    ways = shortened(ways, via)
  }

  ways
}

fn direct_ways(routes: [Route]) -> Ways {
  claim every from: Club {
    every to: Club { is_direct(result[from][to], routes, from, to) }
  }

  var ways: Ways = [[none; club_count]; club_count]
  for club in 0..club_count {
    ways[club][club] = Way { legs: 0, seconds: 0, first_stop: club }
  }

  for route in routes {
    if not route.is_open { continue }
    (low, high) = (route.ends.low, route.ends.high)
    ways[low][high] = Way { legs: 1, seconds: route.delay(), first_stop: high }
    ways[high][low] = Way { legs: 1, seconds: route.delay(), first_stop: low }
  }

  ways
}

// Each way is replaced by the one through `via`, if that's better.
fn shortened(ways: Ways, via: Club) -> Ways {
  proved require are_within(ways, 1 << club_count)
  claim are_shortened(ways, result, via)
  claim never panics

  var shorter = ways
  for from in 0..club_count {
    // A way can't make its first stop where it begins.
    if from == via { continue }
    for to in 0..club_count {
      invariant every a: Club {
        every b: Club {
          if a < from or (a == from and b < to) {
            is_shortened(ways, shorter[a][b], a, via, b)
          } else {
            identical(shorter[a][b], ways[a][b])
          }
        }
      }

      first = ways[from][via] else continue
      rest = ways[via][to] else continue
      way = Way { ..first, legs: first.legs + rest.legs, seconds: first.seconds + rest.seconds }
      if way.is_better_than(ways[from][to]) { shorter[from][to] = way }
    }
  }

  shorter
}
