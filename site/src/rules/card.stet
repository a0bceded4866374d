// A postcard, and the counts that say what has to be read before it.
import ./clubs { Club, Counts }
import ./game { Move }

// A cheer is for the club that has just won a game.
pub type Message = move(Move) | cheer(Club) | greeting

// Each club numbers its own cards from 1.
pub data CardId { writer: Club, number: Int } where number >= 1

// A club reads each writer's cards in order, so a count of 3 stands for cards 1, 2 and 3.
pub fn covers(counts: Counts, id: CardId) -> Bool { id.number <= counts[id.writer] }

// `past` names every card that the writer had read or sent before this one. It's there for the
// proofs, and is never stored: the program goes by `counts` alone.
pub type Card {
  pub readonly id: CardId,
  pub readonly message: Message,
  pub readonly counts: Counts,
  pub readonly past: ProofOnly<List<CardId>>,
}
  claim @id.number == @counts[@id.writer] + 1
  // The counts stand for exactly that past.
  claim every id: CardId { @past.has(id) == covers(@counts, id) }

pub fn Card.new(
  writer: Club,
  message: Message,
  counts: Counts,
  past: ProofOnly<List<CardId>>,
) -> Card {
  proved require every id: CardId { past.has(id) == covers(counts, id) }

  Card { id: CardId { writer, number: counts[writer] + 1 }, message, counts, past }
}

// Whether the writer had read or sent that card before writing this one.
pub fn Card.follows(self, id: CardId) -> Bool {
  claim result == @past.has(id)

  covers(@counts, id)
}

pub spec fn includes(cards: [Card], id: CardId) -> Bool {
  any card in cards { card.id == id }
}

pub spec fn are_distinct(cards: [Card]) -> Bool {
  every i, a in cards {
    every j, b in cards { i == j or a.id != b.id }
  }
}
