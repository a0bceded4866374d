// How cards and their fortunes are put into words.
import ../livery
import ../rules/card { Card, CardId }
import ../world/spotlight { Status }

const greetings: List<Text> = [
  "Wish you were here!",
  "Any news?",
  "A fine evening on our island.",
  "We’re still at the board.",
  "Regards from us all.",
]

pub fn title(id: CardId) -> Text { "{livery.name(id.writer)} {id.number}" }

pub fn message(card: Card) -> Text {
  match card.message {
    :move(move) => "Our disc goes in column {move.cell.column + 1}."
    :cheer(winner) => "Well played, {livery.name(winner)}!"
    :greeting => greetings[(card.id.number + card.id.writer) % greetings.size]
  }
}

pub fn status(of: Status) -> Text {
  match of {
    :on_its_way(0) => "On its way."
    :on_its_way(1) => "On its way. 1 card is waiting for it."
    :on_its_way(waiting) => "On its way. {waiting} cards are waiting for it."
    :held(missing, held_too) => "Held, waiting for {listed(missing)}.{also_held(held_too)}"
    :opened => "Opened, after all that came before it."
  }
}

fn also_held(ids: [CardId]) -> Text {
  match ids.size {
    0 => ""
    1 => " {listed(ids)} has come, but is held too."
    else => " {listed(ids)} have come, but are held too."
  }
}

fn listed(ids: [CardId]) -> Text {
  if ids.size > 2 { return "{title(ids[0])} and {ids.size - 1} more" }
  ids.map(id => title(id)).join(" and ")
}
