// The threads that tie each held card to the bags that it's waiting for.
import shading { Vec2, sin, vec2 }
import ../rules/bag { Bag }
import ../rules/card { Card, CardId }
import ../rules/clubs { Club }
import ../rules/post { every_held_card_awaits_a_bag, every_missing_card_is_in_a_bag, is_missing }
import ./chart { Arc }
import ./orbit { cards_of }
import ./world { World }

// The arc runs from the held card to the bag that has the missing one.
pub data Thread { held: CardId, missing: CardId, arc: Arc }

spec fn ties(thread: Thread, card: Card, bag: Bag, world: World) -> Bool {
  thread.held == card.id
    and thread.missing == bag.card.id
    and identical(thread.arc.to, world.place_of(bag))
}

pub fn at_club(world: World, club: Club) -> List<Thread> {
  spec mailbox = world.post.mailboxes[club]
  spec orbit = world.clubhouses[club].orbit

  // Each card in orbit is tied to every bag that's bringing this club one of its missing cards.
  claim every satellite in orbit.satellites {
    every bag in world.post.bags {
      if bag.addressees.has(club) and is_missing(bag.card.id, satellite.card, mailbox) {
        any thread in result { ties(thread, satellite.card, bag, world) }
      }
    }
  }

  // So a held card is tied to all of its missing cards, and there's always at least one.
  claim every card in mailbox.held {
    every id in card.past {
      if is_missing(id, card, mailbox) {
        any thread in result { thread.held == card.id and thread.missing == id }
      }
    }
  }

  claim every card in mailbox.held {
    any thread in result { thread.held == card.id }
  }

  // There are no other threads.
  claim every thread in result {
    any satellite in orbit.satellites {
      any bag in world.post.bags {
        ties(thread, satellite.card, bag, world)
          and bag.addressees.has(club)
          and is_missing(bag.card.id, satellite.card, mailbox)
      }
    }
  }

  var threads = List<Thread>()
  for satellite in world.clubhouses[club].orbit.satellites {
    from = world.chart.mailbox(club) + satellite.offset()
    for bag in world.post.bags {
      if not world.post.is_awaited(bag, club, satellite.card) { continue }
      to = world.place_of(bag)
      sway = sin(F32(world.time % 1000) * 0.9 + satellite.angle)
      slack = 0.06 + F32(bag.card.id.writer) * 0.016
      sag = vec2(sway * 0.02, slack + sway * 0.015) * (to - from).length()
      threads.push(Thread {
        held: satellite.card.id,
        missing: bag.card.id,
        arc: Arc { from, to, bow: sag },
      })
    }
  }

  prove every card in mailbox.held {
    (any thread in threads { thread.held == card.id }) and every id in card.past {
      if is_missing(id, card, mailbox) {
        any thread in threads { thread.held == card.id and thread.missing == id }
      }
    }
  } by {
    prove cards_of(orbit.satellites).has(card)
    every_missing_card_is_in_a_bag(world.post, club, card)
    every_held_card_awaits_a_bag(world.post, club, card)
  }

  threads
}
