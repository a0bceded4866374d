// The threads that tie each held card to the bags that it's waiting for.
import shading { Vec2, sin, vec2 }
import ../rules/bag { Bag }
import ../rules/card { Card, CardId }
import ../rules/clubs { Club }
import ../rules/post { every_held_card_awaits_a_bag, every_missing_card_is_in_a_bag, is_missing }
import ./chart { Arc }
import ./orbit { cards_of }
import ./world { World }

// The arc runs from the held card to the bag that has the missing one.
pub data Thread { held: CardId, missing: CardId, arc: Arc }

pub fn at_club(world: World, club: Club) -> List<Thread> {
  spec mailbox = world.post.mailboxes[club]
  spec orbit = world.clubhouses[club].orbit

  // Each card in orbit is tied to every bag that's bringing this club one of its missing cards.
  claim every satellite in orbit.satellites {
    is_tied(satellite.card, world.post.bags, result, world, club)
  }

  // So a held card is tied to all of its missing cards, and there's always at least one.
  claim every card in mailbox.held { shows_what_it_lacks(card, result, world, club) }

  // There are no other threads.
  claim every thread in result { is_called_for(thread, world, club) }

  var threads = List<Thread>()
  for done, satellite in world.clubhouses[club].orbit.satellites {
    invariant every earlier in orbit.satellites[..done] {
      is_tied(earlier.card, world.post.bags, threads, world, club)
    }

    invariant every thread in threads { is_called_for(thread, world, club) }

    from = world.chart.mailbox(club) + satellite.offset()
    for at, bag in world.post.bags {
      invariant every earlier in orbit.satellites[..done] {
        is_tied(earlier.card, world.post.bags, threads, world, club)
      }

      invariant is_tied(satellite.card, world.post.bags[..at], threads, world, club)
      invariant every thread in threads { is_called_for(thread, world, club) }

      if not world.post.is_awaited(bag, club, satellite.card) { continue }
      to = world.place_of(bag)
      sway = sin(F32(world.time % 1000) * 0.9 + satellite.angle)
      slack = 0.06 + F32(bag.card.id.writer) * 0.016
      sag = vec2(sway * 0.02, slack + sway * 0.015) * (to - from).length()
      threads.push(Thread {
        held: satellite.card.id,
        missing: bag.card.id,
        arc: Arc { from, to, bow: sag },
      })
    }
  }

  prove every card in mailbox.held { shows_what_it_lacks(card, threads, world, club) } by {
    prove cards_of(orbit.satellites).has(card)
    prove is_tied(card, world.post.bags, threads, world, club)
    no_missing_card_is_left_out(card, threads, world, club)
  }

  threads
}

spec fn waits_for(card: Card, bag: Bag, world: World, club: Club) -> Bool {
  bag.addressees.has(club) and is_missing(bag.card.id, card, world.post.mailboxes[club])
}

spec fn ties(thread: Thread, card: Card, bag: Bag, world: World) -> Bool {
  thread.held == card.id
    and thread.missing == bag.card.id
    and identical(thread.arc.to, world.place_of(bag))
}

spec fn is_tied(card: Card, bags: [Bag], threads: [Thread], world: World, club: Club) -> Bool {
  every bag in bags {
    if waits_for(card, bag, world, club) {
      any thread in threads { ties(thread, card, bag, world) }
    }
  }
}

spec fn is_called_for(thread: Thread, world: World, club: Club) -> Bool {
  any satellite in world.clubhouses[club].orbit.satellites {
    any bag in world.post.bags {
      waits_for(satellite.card, bag, world, club) and ties(thread, satellite.card, bag, world)
    }
  }
}

spec fn shows_what_it_lacks(card: Card, threads: [Thread], world: World, club: Club) -> Bool {
  (any thread in threads { thread.held == card.id }) and every id in card.past {
    if is_missing(id, card, world.post.mailboxes[club]) {
      any thread in threads { thread.held == card.id and thread.missing == id }
    }
  }
}

proof fn no_missing_card_is_left_out(card: Card, threads: [Thread], world: World, club: Club) {
  require world.post.mailboxes[club].held.has(card)
  require is_tied(card, world.post.bags, threads, world, club)
  claim shows_what_it_lacks(card, threads, world, club)

  every_missing_card_is_in_a_bag(world.post, club, card)
  every_held_card_awaits_a_bag(world.post, club, card)
}
