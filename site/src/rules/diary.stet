// What one club has opened or sent. The only way into a diary is in the right order.
import ./card { Card, CardId, Message, covers, includes }
import ./clubs { Club, Counts, all_clubs, club_count }

// `entries` lists the cards in the order that they were opened or sent. Only the proofs read it.
pub type Diary {
  pub readonly counts: Counts = [0; club_count],
  pub readonly entries: ProofOnly<List<Card>> = proof_only([]),
}
  // No card is opened before everything that its writer had read or sent earlier.
  claim every at, card in @entries {
    every id in card.past { includes(@entries[..at], id) }
  }
  // No card is opened twice.
  claim every at, card in @entries { not includes(@entries[..at], card.id) }
  // The counts stand for exactly these entries.
  claim every id: CardId { includes(@entries, id) == covers(@counts, id) }
  claim every card in @entries {
    every club: Club { card.counts[club] <= @counts[club] }
  }

pub fn Diary.new() -> Diary {
  claim result.entries.is_empty()

  Diary {}
}

pub fn Diary.has(self, id: CardId) -> Bool {
  claim result == includes(@entries, id)

  covers(@counts, id)
}

// Whether everything that came before the card is here.
pub fn Diary.is_ready_for(self, card: Card) -> Bool {
  claim result == every id in card.past { includes(@entries, id) }

  // If a count is too high, the card that it ends on is one that's missing.
  prove every club: Club {
    if card.counts[club] > @counts[club] {
      latest = CardId { writer: club, number: card.counts[club] }
      card.past.has(latest) and not includes(@entries, latest)
    }
  }

  all_clubs.all(club => card.counts[club] <= @counts[club])
}

pub fn Diary.enter(edit self, card: Card) {
  proved require @is_ready_for(card) and not @has(card.id)
  claim identical(@entries, old @entries + [card])

  @counts[card.id.writer] += 1
  @entries = proof_only(@entries + [card])
}

// The next card from the club that keeps this diary.
pub fn Diary.write(edit self, writer: Club, message: Message) -> Card {
  claim every id: CardId { result.past.has(id) == includes(old @entries, id) }
  claim identical(@entries, old @entries + [result])
  claim result.id.writer == writer and result.message == message

  card = Card(writer, message, @counts, proof_only(@entries.map(entry => entry.id)))
  @enter(card)
  card
}
