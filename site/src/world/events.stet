// What happens in the world, for the sparks and the chimes to tell of.
import shading { Vec2 }
import ../rules/card { Card }
import ../rules/clubs { Club }

// `offset` is where the card was, measured from the mailbox. `rank` is its place in a cascade, and
// is 0 for a card that didn't wait.
pub data Opening { card: Card, offset: Vec2, rank: Int }

// When a straggler lands, `freed` counts the cards that were waiting and can now be opened.
pub type Happening =
  | wrote(Card)
  | held(Card)
  | straggler(card: Card, freed: Int)
  | opened(Opening)
  | duplicate(Card)
  | won

pub data Event { club: Club, what: Happening }
