// Whether one card came before another, which their counts are enough to tell.
import ./card { Card }
import ./clubs { Club, all_clubs }
import ./diary { Diary }
import ./logbook { Act, Logbook }

pub type Order = before | after | neither | same

// Where `card` stands to `other`. The rows of counts can't just be set side by side, since a card's
// counts leave out the card itself.
pub fn order(card: Card, other: Card) -> Order {
  claim (result == :before) == other.past.has(card.id)

  if other.follows(card.id) { return :before }
  if card.follows(other.id) { return :after }
  if card.id == other.id { :same } else { :neither }
}

// No two cards that were really written each came before the other, so the rest is exact too.
pub proof fn order_is_exact(ledger: Diary, card: Card, other: Card) {
  require ledger.entries.has(card) and ledger.entries.has(other)
  claim (order(card, other) == :after) == card.past.has(other.id)
  claim (order(card, other) == :neither)
    == (card.id != other.id and not card.past.has(other.id) and not other.past.has(card.id))
}

// How many of the cards that are kept stand that way to this one.
pub fn count(logbook: Logbook, wanted: Order, card: Card) -> Int {
  logbook.cards.count(other => order(other, card) == wanted)
}

// `first_at` has the clubs that sent or opened this card before the other one.
pub data Side { card: Card, first_at: List<Club> }

// `overtaken_at` has the clubs where the later card landed before the earlier one had.
pub type Verdict =
  | in_order(earlier: Card, later: Card, overtaken_at: List<Club>)
  | apart(leading: Side, other: Side)

// There's none on a card and itself.
pub fn verdict(logbook: Logbook, leading: Card, other: Card) -> Verdict? {
  claim match result {
    some(:in_order(earlier, later, _)) => later.past.has(earlier.id)
      and ((earlier, later) == (leading, other) or (earlier, later) == (other, leading))
    some(:apart(first, second)) => (first.card, second.card) == (leading, other)
      and not leading.past.has(other.id)
      and not other.past.has(leading.id)
    none => leading.id == other.id
  }

  match order(leading, other) {
    :before => :in_order(leading, other, ahead_at(logbook, other, leading, is_arrival))
    :after => :in_order(other, leading, ahead_at(logbook, leading, other, is_arrival))
    :neither => :apart(
      Side { card: leading, first_at: ahead_at(logbook, leading, other, is_entry) },
      Side { card: other, first_at: ahead_at(logbook, other, leading, is_entry) },
    )
    :same => none
  }
}

fn is_arrival(act: Act) -> Bool { act != :thrown_away }

fn is_entry(act: Act) -> Bool { act is :wrote | :opened(_) }

// The clubs whose lines have a mark that counts for this card, and no earlier one for its rival.
fn ahead_at(logbook: Logbook, card: Card, rival: Card, counts: fn(Act) -> Bool) -> List<Club> {
  marks =
    logbook.marks.filter(mark => (mark.id == card.id or mark.id == rival.id) and counts(mark.act))
  all_clubs.filter(club => marks.first_where(mark => mark.club == club)?.id == card.id)
}
