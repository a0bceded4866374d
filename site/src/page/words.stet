// How cards and their fortunes are put into words.
import ../livery
import ../rules/card { Card, CardId }
import ../rules/clubs { Club }
import ../rules/comparison { Side, Verdict }
import ../rules/status as statuses { Status }
import ../world/fates { Fate }
import ../world/hand { Refusal }

const greetings: List<Text> = [
  "Wish you were here!",
  "Any news?",
  "A fine evening on our island.",
  "We’re still at the board.",
  "Regards from us all.",
]

pub fn title(id: CardId) -> Text { "{livery.name(id.writer)} {id.number}" }

pub fn message(card: Card) -> Text {
  match card.message {
    :move(move) => "Our disc goes in column {move.cell.column + 1}."
    :cheer(winner) => "Well played, {livery.name(winner)}!"
    :greeting => greetings[(card.id.number + card.id.writer) % greetings.size]
  }
}

pub fn status(of: Status) -> Text {
  match of {
    :on_its_way(0) => "On its way."
    :on_its_way(1) => "On its way. 1 card is waiting for it."
    :on_its_way(waiting) => "On its way. {waiting} cards are waiting for it."
    :held(missing, held_too) => "Held, waiting for {listed(missing)}.{also_held(held_too)}"
    :opened => "Opened, after all that came before it."
  }
}

fn also_held(ids: [CardId]) -> Text {
  match ids.size {
    0 => ""
    1 => " {listed(ids)} has come, but is held too."
    else => " {listed(ids)} have come, but are held too."
  }
}

fn listed(ids: [CardId]) -> Text {
  if ids.size > 2 { return "{title(ids[0])} and {ids.size - 1} more" }
  ids.map(id => title(id)).join(" and ")
}

pub table refusal(of: Refusal) -> Str {
  :no_bag     => "That card isn’t in a bag. Press N until a bag is framed."
  :last_route => "That route has to stay, or some clubs would be cut off."
}

// Which cards the logbook has.
pub fn span(cards: [Card]) -> Text {
  (first, last) = (cards.first() else return "No cards", cards[cards.size - 1])
  "{cards.size.with_noun("card", "cards")}, from {title(first.id)} to {title(last.id)}"
}

pub fn fate(club: Club, of: Fate) -> Text {
  story = match of {
    :on_its_way => "on its way"
    :opened_as_it_landed => "opened as it landed"
    :held(missing) => "held, waiting for {listed(missing)}"
    :freed(seconds, by) => "held for {seconds.to_fixed(1)} s, until {title(by)} landed"
  }

  "{livery.name(club)}: {story}."
}

// It's a sentence at a time.
pub fn verdict(of: Verdict) -> List<Text> {
  match of {
    :in_order(earlier, later, overtaken_at) => {
      var sentences: List<Text> = [
        "{title(earlier.id)} came before {title(later.id)}, whose writer {had_seen(later, earlier)}.",
      ]

      if not overtaken_at.is_empty() {
        sentences.push("{title(later.id)} landed first at {names(overtaken_at)}.")
      }

      sentences
    }
    :apart(leading, other) => {
      (a, b) = (leading.card, other.card)
      [
        "Neither came before the other.",
        "{writer(a)} {had_seen(a, b)}, and {writer(b)} {had_seen(b, a)}.",
        was_first(leading),
        was_first(other),
      ]
    }
  }
}

fn writer(card: Card) -> Str { livery.name(card.id.writer) }

fn had_seen(card: Card, other: Card) -> Text {
  "had seen {card.counts[other.id.writer]} from {writer(other)}"
}

fn was_first(side: Side) -> Text { "{title(side.card.id)} was first at {names(side.first_at)}." }

fn names(clubs: [Club]) -> Text {
  all = clubs.map(club => "{livery.name(club)}")
  if all.size < 2 { return all.join("") }
  "{all[..all.size - 1].join(", ")} and {all[all.size - 1]}"
}
