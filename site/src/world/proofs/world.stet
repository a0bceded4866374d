// The lemmas behind the world's claims.
part of world

proof fn one_fewer_has_arrived(before: [Bag], after: [Bag], at: Int) {
  require 0 <= at < before.size <= after.size + 1 and has_arrived(before[at])
  require identical(after[..before.size - 1], before[..at] + before[at + 1..])
  require every bag in after[before.size - 1..] { bag.progress == 0 }
  claim after.count(has_arrived) == before.count(has_arrived) - 1
  claim every club: Club {
    arrivals_for(after, club)
      == arrivals_for(before, club) - (if before[at].addressees.has(club) { 1 } else { 0 })
  }
}

proof fn keep_to_routes(kept: [Bag], bags: [Bag], network: Network) {
  require every bag in kept { has_route(network.routes, bag.from, bag.to) }
  require bags.size >= kept.size and identical(bags[..kept.size], kept)
  require every bag in bags[kept.size..] { is_signposted(bag, network.signposts()) }
  claim every bag in bags { has_route(network.routes, bag.from, bag.to) }

  prove every bag in bags[kept.size..] { has_route(network.routes, bag.from, bag.to) } by {
    prove network.signposts()[bag.from][bag.addressees[0]] == bag.to
  }
}

proof fn stays_put(bag: Bag, later: Bag, seconds: F32, holds: Holds) {
  require has_moved_on(bag, later, seconds, holds)
  claim if bag.progress < 1 and is_held_up(bag, holds) { not has_arrived(later) }
}
