// The threads that tie each held card to the bags that it's waiting for.
import shading { Vec2, sin, vec2 }
import ../rules/card { CardId }
import ../rules/clubs { Club }
import ./chart { Arc }
import ./world { World }

// The arc runs from the held card to the bag that has the missing one.
pub data Thread { held: CardId, missing: CardId, arc: Arc }

pub fn at_club(world: World, club: Club) -> List<Thread> {
  var threads = List<Thread>()
  for satellite in world.clubhouses[club].orbit.satellites {
    from = world.chart.mailbox(club) + satellite.offset()
    for bag in world.post.bags {
      if not world.post.is_awaited(bag, club, satellite.card) { continue }
      to = world.place_of(bag)
      sway = sin(F32(world.time % 1000) * 0.9 + satellite.angle)
      slack = 0.06 + F32(bag.card.id.writer) * 0.016
      sag = vec2(sway * 0.02, slack + sway * 0.015) * (to - from).length()
      threads.push(Thread {
        held: satellite.card.id,
        missing: bag.card.id,
        arc: Arc { from, to, bow: sag },
      })
    }
  }

  threads
}
