import ./clubs { all_clubs }

fn pair(low: Club, high: Club) -> Pair { Pair { low, high } }

test "a direct route is used even when a way round is quicker" {
  var network = Network()
  network.stretch(pair(1, 5), vec2(0, longest_pull))
  expect network.signposts()[1][5] == 5
  expect network.close(pair(1, 5))
  expect network.signposts()[1][5] == 0
}

test "of two ways with as many legs, the quicker is used" {
  var network = Network()
  expect network.signposts()[1][3] == 2
  network.stretch(pair(2, 3), vec2(0, longest_pull))
  expect network.signposts()[1][3] == 0
}

test "stretching slows a route, up to a limit" {
  var network = Network()
  for (pull, delay) in [(vec2(0, 0), 2.0), (vec2(66, -88), 7.5), (vec2(-900, 4000), 24.0)] {
    network.stretch(pair(0, 1), pull)
    expect ((network.route(pair(0, 1))?.delay() else 0) - F32(delay)).abs() < 0.001
  }

  expect (pull_for(7.5) - 110).abs() < 0.001
}

test "a club's last route can't be closed" {
  var network = Network()
  expect network.close(pair(0, 1)) and network.close(pair(0, 3))
  expect not network.close(pair(0, 5)) and network.is_open(pair(0, 5))
}

type Change = open(Pair) | close(Pair) | stretch(Pair, i16)

test "however the routes are changed, the signposts lead everywhere by open routes" (
  changes: List<Change>,
) {
  var network = Network()
  for change in changes {
    match change {
      :open(ends) => network.open(ends)
      :close(ends) => _ = network.close(ends)
      :stretch(ends, pull) => network.stretch(ends, vec2(0, F32(pull)))
    }
  }

  signposts = network.signposts()
  for from in all_clubs {
    for to in all_clubs {
      var here = from, legs = 0
      while here != to {
        next = signposts[here][to]
        expect Pair.of_clubs(here, next) is some(ends) and network.is_open(ends)
        (here, legs) = (next, legs + 1)
        expect legs < club_count
      }
    }
  }
}

// The fewest legs, and the least time that those can take, from trying every way that there is.
fn best_by_search(routes: [Route], here: Club, to: Club, visited: [Club] = []) -> (Int, F32)? {
  if here == to { return (0, 0) }
  var best: (Int, F32)? = none
  for route in routes {
    if not route.is_open or not [route.ends.low, route.ends.high].has(here) { continue }
    next = route.ends.low + route.ends.high - here
    if visited.has(next) { continue }
    (legs, seconds) = best_by_search(routes, next, to, visited: visited + [here]) else continue
    found = (legs + 1, seconds + route.delay())
    if best is some(known) and known <= found { continue }
    best = found
  }

  best
}

test "the post takes the quickest of the shortest ways, and only a last link has to stay open" (
  changes: List<Change>,
) {
  var network = Network()
  for change in changes {
    match change {
      :open(ends) => network.open(ends)
      :stretch(ends, pull) => network.stretch(ends, vec2(0, F32(pull)))
      :close(ends) => {
        others = network.routes.filter(route => route.ends != ends)
        has_way_round = best_by_search(others, ends.low, ends.high) is not none
        expect network.close(ends) == has_way_round and network.is_open(ends) != has_way_round
      }
    }
  }

  signposts = network.signposts()
  for from in all_clubs {
    for to in 0..from {
      (legs, seconds) = best_by_search(network.routes, from, to) else panic("a club is cut off")
      var here = from, taken: F32 = 0
      for _ in 0..legs {
        ends = Pair.of_clubs(here, signposts[here][to]) else panic("it got there too soon")
        taken += network.route(ends)?.delay() else panic("there's no such route")
        here = signposts[here][to]
      }

      expect here == to and (taken - seconds).abs() < 0.001
    }
  }
}

test "with the clubs in one long line, a card passes through them all" {
  var network = Network()
  for (low, high) in [(0, 3), (1, 5), (2, 4), (0, 5)] { expect network.close(pair(low, high)) }
  for low in 0..5 { expect not network.close(pair(low, low + 1)) }
  expect network.signposts()[0][1..] == [1; 5] and network.signposts()[5][..5] == [4; 5]
}
