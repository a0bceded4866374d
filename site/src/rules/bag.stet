// Mailbags, which take a card one leg at a time to the clubs that it's addressed to.
import ./card { Card, CardId }
import ./clubs { Club, club_count }
import ./signposts { Signposts, legs_by }

// `progress` runs from 0.0 at `from` to 1.0 at `to`. It's below 0.0 while the bag waits its turn.
pub data Bag {
  card: Card,
  addressees: List<Club>,
  from: Club,
  to: Club,
  number: Int = 0,
  progress: F32 = 0.0,
}

pub fn Bag.is_taking(self, id: CardId, club: Club) -> Bool {
  claim result == is_on_its_way([self], id, club)

  @card.id == id and @addressees.has(club)
}

pub spec fn is_on_its_way(bags: [Bag], id: CardId, club: Club) -> Bool {
  any bag in bags { bag.card.id == id and bag.addressees.has(club) }
}

// Whether the bag is going the way that the signposts say, for each of its addressees.
pub spec fn is_signposted(bag: Bag, signposts: Signposts) -> Bool {
  not bag.addressees.is_empty()
    and every club in bag.addressees { club != bag.from and signposts[bag.from][club] == bag.to }
}

// How many more legs have to be flown before none of these bags is addressed to the club.
pub spec fn legs_left(bags: [Bag], club: Club, signposts: Signposts) -> Int {
  bags.sum(bag => legs_of(bag, club, signposts))
}

pub spec fn legs_of(bag: Bag, club: Club, signposts: Signposts) -> Int {
  claim 0 <= result <= 1 + club_count

  if bag.addressees.has(club) { 1 + legs_by(signposts, bag.to, club) } else { 0 }
}

// Sorts a card into one bag for each route that it leaves by.
pub fn pack(card: Card, addressees: [Club], here: Club, signposts: Signposts) -> List<Bag> {
  proved require not addressees.has(here)
  claim every club in addressees { is_on_its_way(result, card.id, club) }
  claim every bag in result { bag.card == card and bag.from == here and bag.progress == 0 }
  claim every bag in result { is_signposted(bag, signposts) }

  // Each addressee has just one copy coming, and no other club has any.
  claim every club: Club {
    legs_left(result, club, signposts)
      == if addressees.has(club) { 1 + legs_by(signposts, signposts[here][club], club) } else { 0 }
  }

  var bags = List<Bag>()
  for to in 0..club_count {
    invariant every club in addressees {
      if signposts[here][club] < to { is_on_its_way(bags, card.id, club) }
    }

    invariant every club: Club {
      legs_left(bags, club, signposts)
        == if addressees.has(club) and signposts[here][club] < to {
          1 + legs_by(signposts, signposts[here][club], club)
        } else {
          0
        }
    }

    sharing = addressees.filter(club => signposts[here][club] == to)
    if not sharing.is_empty() { bags.push(Bag { card, addressees: sharing, from: here, to }) }
  }

  bags
}
