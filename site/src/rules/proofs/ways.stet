// Why the method of Floyd and Warshall finds a way wherever there is one, and by the fewest legs.
part of ways

spec fn is_within(way: Way?, legs: Int) -> Bool { way is some(known) and known.legs <= legs }

spec fn are_within(ways: Ways, legs: Int) -> Bool {
  every from in 0..club_count {
    every to in 0..club_count {
      if ways[from][to] is some(way) { 0 <= way.legs <= legs }
    }
  }
}

spec fn is_direct(way: Way?, routes: [Route], from: Club, to: Club) -> Bool {
  if from == to { return way?.legs == 0 }
  if joins(routes, from, to) { way?.legs == 1 and way?.first_stop == to } else { way is none }
}

spec fn are_real(ways: Ways, routes: [Route]) -> Bool {
  every from in 0..club_count {
    every to in 0..club_count { is_real(ways, routes, from, to) }
  }
}

// An open route is a way of one leg, and every way begins with a route that brings it nearer.
spec fn is_real(ways: Ways, routes: [Route], from: Club, to: Club) -> Bool {
  if from == to { return ways[from][to]?.legs == 0 }
  way = ways[from][to] else return not joins(routes, from, to)
  (if joins(routes, from, to) { way.legs == 1 } else { way.legs > 1 })
    and joins(routes, from, way.first_stop)
    and is_within(ways[way.first_stop][to], way.legs - 1)
}

spec fn have_no_shortcut(ways: Ways, via: Club) -> Bool {
  every from in 0..club_count {
    every to in 0..club_count {
      if ways[from][via] is some(first) and ways[via][to] is some(rest) {
        is_within(ways[from][to], first.legs + rest.legs)
      }
    }
  }
}

spec fn are_best(ways: Ways, routes: [Route]) -> Bool {
  are_real(ways, routes) and every via in 0..club_count { have_no_shortcut(ways, via) }
}

// `way` is the old one or the one through `via`, and has no more legs than either.
spec fn is_shortened(ways: Ways, way: Way?, from: Club, via: Club, to: Club) -> Bool {
  known = ways[from][to]
  if from == via { return identical(way, known) }
  (some(first), some(rest)) = (ways[from][via], ways[via][to]) else return identical(way, known)
  found = way else return false
  found.legs <= first.legs + rest.legs
    and (if known is some(earlier) { found.legs <= earlier.legs })
    and (identical(way, known)
      or (found.legs == first.legs + rest.legs and found.first_stop == first.first_stop))
}

spec fn are_shortened(ways: Ways, shorter: Ways, via: Club) -> Bool {
  every from in 0..club_count {
    every to in 0..club_count { is_shortened(ways, shorter[from][to], from, via, to) }
  }
}

proof fn none_is_shorter(ways: Ways, routes: [Route], from: Club, to: Club, legs: Int) {
  require are_best(ways, routes) and legs >= 0
  claim if can_reach(routes, from, to, legs) { is_within(ways[from][to], legs) }
  decreases legs

  if from != to and legs > 0 {
    prove every next in 0..club_count {
      if joins(routes, from, next) and can_reach(routes, next, to, legs - 1) {
        is_within(ways[from][to], legs)
      }
    } by {
      none_is_shorter(ways, routes, next, to, legs - 1)
    }
  }
}

proof fn can_be_flown(ways: Ways, routes: [Route], from: Club, to: Club, legs: Int) {
  require are_real(ways, routes) and is_within(ways[from][to], legs)
  claim can_reach(routes, from, to, legs)
  decreases legs

  if from != to and ways[from][to] is some(way) {
    can_be_flown(ways, routes, way.first_stop, to, legs - 1)
  }
}

// Each stop on a way is nearer than the last, so no club comes twice.
proof fn no_way_is_long(ways: Ways, routes: [Route], from: Club, to: Club) {
  require are_best(ways, routes) and ways[from][to] is not none
  claim is_within(ways[from][to], club_count - 1)

  if ways[from][to] is some(way) {
    prove every legs in 0..=way.legs {
      any stop in 0..club_count { ways[stop][to]?.legs == legs }
    } by {
      passes_each_distance(ways, routes, from, to, legs)
    }

    // A way of six legs would need seven clubs, one at each distance from its end.
    if way.legs >= club_count {
      prove every legs in 0..=club_count {
        ways[0][to]?.legs == legs
          or ways[1][to]?.legs == legs
          or ways[2][to]?.legs == legs
          or ways[3][to]?.legs == legs
          or ways[4][to]?.legs == legs
          or ways[5][to]?.legs == legs
      }
    }
  }
}

proof fn passes_each_distance(ways: Ways, routes: [Route], from: Club, to: Club, legs: Int) {
  require are_best(ways, routes) and ways[from][to] is some(way) and 0 <= legs <= way.legs
  claim any stop in 0..club_count { ways[stop][to]?.legs == legs }
  decreases ways[from][to]?.legs else 0

  if ways[from][to] is some(way) and legs < way.legs {
    passes_each_distance(ways, routes, way.first_stop, to, legs)
  }
}

proof fn signposts_follow(
  ways: Ways,
  routes: [Route],
  signposts: Signposts,
  from: Club,
  to: Club,
  limit: Int,
) {
  require are_real(ways, routes)
  require every here in 0..club_count { ways[here][to]?.first_stop == signposts[here][to] }
  claim if ways[from][to] is some(way) { legs_up_to(signposts, from, to, limit) <= way.legs }
  decreases max(limit, 0)

  if from != to and limit > 0 {
    signposts_follow(ways, routes, signposts, signposts[from][to], to, limit - 1)
  }
}
