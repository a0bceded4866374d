// Mailbags, which take a card one leg at a time to the clubs that it's addressed to.
import ./card { Card, CardId }
import ./clubs { Club, club_count }
import ./signposts { Signposts }

// `progress` runs from 0.0 at `from` to 1.0 at `to`. It's below 0.0 while the bag waits its turn.
pub data Bag {
  card: Card,
  addressees: List<Club>,
  from: Club,
  to: Club,
  number: Int = 0,
  progress: F32 = 0.0,
}

pub fn Bag.is_taking(self, id: CardId, club: Club) -> Bool {
  claim result == is_on_its_way([self], id, club)

  @card.id == id and @addressees.has(club)
}

pub spec fn is_on_its_way(bags: [Bag], id: CardId, club: Club) -> Bool {
  any bag in bags { bag.card.id == id and bag.addressees.has(club) }
}

// Sorts a card into one bag for each route that it leaves by.
pub fn pack(card: Card, addressees: [Club], here: Club, signposts: Signposts) -> List<Bag> {
  claim every club in addressees { is_on_its_way(result, card.id, club) }
  claim every bag in result { bag.card == card and bag.from == here }

  var bags = List<Bag>()
  for to in 0..club_count {
    invariant every club in addressees {
      if signposts[here][club] < to { is_on_its_way(bags, card.id, club) }
    }

    sharing = addressees.filter(club => signposts[here][club] == to)
    if not sharing.is_empty() { bags.push(Bag { card, addressees: sharing, from: here, to }) }
  }

  bags
}
