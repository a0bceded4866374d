import ./card { CardId }
import ./logbook { Office, Turns }

// The model keeps each card's whole past, and has no counts.
fn came_before(office: Office, earlier: Card, later: Card) -> Bool {
  (office.pasts.get(later.id) else panic("nobody wrote that card")).has(earlier.id)
}

// The clubs at which the card is in `order`, with its rival either later or not there at all.
fn first_in(orders: [List<CardId>], card: Card, rival: Card) -> List<Club> {
  all_clubs.filter(club => {
    at = orders[club].find(card.id) else return false
    not orders[club][..at].has(rival.id)
  })
}

test "in any order of writing and landing, each verdict is the model's" (turns: Turns) {
  set_time_limit(2m)
  var office = Office {}, arrivals = all_clubs.map(_ => List<CardId>())
  for turn in turns {
    office.play(turn)
    for club, mailbox in office.post.mailboxes {
      new = office.pasts.keys()
        .filter(id => mailbox.has_received(id) and not arrivals[club].has(id))
      arrivals[club].append(new)
    }
  }

  entries = all_clubs.map(club => office.done[club].into_list())
  for a in office.logbook.cards {
    expect count(office.logbook, :before, a)
      == office.logbook.cards.count(b => came_before(office, b, a))
    for b in office.logbook.cards {
      match verdict(office.logbook, a, b) {
        some(:in_order(earlier, later, overtaken_at)) => {
          expect (earlier.id, later.id) == (a.id, b.id) or (earlier.id, later.id) == (b.id, a.id)
          expect came_before(office, earlier, later)
          expect overtaken_at == first_in(arrivals, later, earlier)
        }
        some(:apart(leading, other)) => {
          expect a.id != b.id and not came_before(office, a, b) and not came_before(office, b, a)
          expect (leading.card.id, leading.first_at) == (a.id, first_in(entries, a, b))
          expect (other.card.id, other.first_at) == (b.id, first_in(entries, b, a))
        }
        none => expect a.id == b.id
      }
    }
  }
}
