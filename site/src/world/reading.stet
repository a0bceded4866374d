// Which of the logbook's cards the learner is looking at.
import ../rules/card { Card, CardId }
import ../rules/comparison { Verdict }
import ../rules/logbook { Logbook }

// There's an anchor for as long as Compare is on.
pub type Reading { pub readonly chosen: Card, pub readonly anchor: Card? = none }

// It begins at the card that's wanted, or failing that the newest. An empty logbook has none.
pub fn Reading.begin(logbook: Logbook, wanted: CardId?) -> Reading? {
  kept = logbook.cards.first_where(card => card.id == wanted)
  Reading { chosen: kept else try logbook.cards.last() }
}

pub fn Reading.choose(edit self, logbook: Logbook, id: CardId) {
  @chosen = logbook.card(id) else panic("each mark's card is kept")
}

// Goes through the cards as they were written, and stops at the first or the last.
pub fn Reading.skip(edit self, logbook: Logbook, steps: Int) {
  at = logbook.cards.find_where(card => card.id == @chosen.id) else panic("the chosen card is kept")
  if logbook.cards.get(at + steps) is some(card) { @chosen = card }
}

pub fn Reading.toggle_compare(edit self) {
  if @anchor.take() is some(anchor) { @chosen = anchor } else { @anchor = @chosen }
}

// The card that all the others are set against.
pub fn Reading.leading(self) -> Card { @anchor else @chosen }

// The card that's being compared with it.
pub fn Reading.second(self) -> Card? {
  if @leading().id == @chosen.id { none } else { @chosen }
}

pub fn Reading.verdict(self, logbook: Logbook) -> Verdict? {
  comparison.verdict(logbook, @leading(), @chosen)
}
