// What each mailbox has done with the latest cards, in the order that it did those things.
import ./card { Card, CardId }
import ./clubs { Club }
import ./mailbox { Mailbox }
import ./post { Outcome }

// Of the cards that every club has opened, this many are kept.
const finished_kept = 200

// `set_off_by` is the card that had just landed, which is the card itself if it didn't wait.
pub type Act = wrote | held | opened(set_off_by: CardId) | thrown_away

// `time` is the world's.
pub data Mark { club: Club, id: CardId, act: Act, time: F64 }

// `cards` are in the order that they were written. `finished` names those that every club has
// opened, in the order that the last club did so.
pub type Logbook {
  pub readonly cards: List<Card> = [],
  pub readonly marks: List<Mark> = [],
  finished: List<CardId> = [],
}

pub fn Logbook.new() -> Logbook { Logbook {} }

pub fn Logbook.card(self, id: CardId) -> Card? { @cards.first_where(card => card.id == id) }

pub fn Logbook.note_writing(edit self, card: Card, time: F64) {
  @cards.push(card)
  @marks.push(Mark { club: card.id.writer, id: card.id, act: :wrote, time })
}

// `mailboxes` are as the landing has left them.
pub fn Logbook.note_landing(
  edit self,
  club: Club,
  id: CardId,
  outcome: Outcome,
  mailboxes: [Mailbox],
  time: F64,
) {
  // A copy can land long after its card has been forgotten.
  for mark in marks_for(club, id, outcome, time) {
    if @card(mark.id) is not none { @marks.push(mark) }
  }

  :opened(cards) = outcome else return
  for card in cards {
    if mailboxes.all(mailbox => mailbox.diary.has(card.id)) { @finish(card.id) }
  }
}

fn marks_for(club: Club, id: CardId, outcome: Outcome, time: F64) -> List<Mark> {
  match outcome {
    :opened(cards) => cards.map(card => Mark { club, id: card.id, act: :opened(id), time })
    :held => [Mark { club, id, act: :held, time }]
    :duplicate => [Mark { club, id, act: :thrown_away, time }]
    :passed_on => []
  }
}

fn Logbook.finish(edit self, id: CardId) {
  @finished.push(id)
  if @finished.size <= finished_kept { return }
  oldest = @finished.remove(0)
  @cards.retain(card => card.id != oldest)
  @marks.retain(mark => mark.id != oldest)
}
