// The one card that the page shows in full. It's whichever the learner last chose, and otherwise
// one that's being held. A bag that's chosen is followed for as long as it's out, and a card until
// it opens.
import shading { Vec2 }
import ../rules/bag { Bag }
import ../rules/card { Card, CardId }
import ../rules/clubs { Club }
import ../rules/status
import ./orbit { Satellite }
import ./targets { Target }
import ./world { World }

const lingering_seconds: F32 = 2.5

// A card has several addressees, and its story is different for each.
pub data Subject { card: Card, reader: Club }

// The bag or the orbiting card that the frame is around, and where that is on the chart.
pub data Framed { target: Target, place: Vec2 }

// A card can be in several bags at once, so `chosen_bag` has the number of the one that the learner
// chose it in, if they did. `lingered` is how long it has been shown since it was opened.
pub type Spotlight {
  pub readonly subject: Subject? = none,
  chosen_bag: Int? = none,
  lingered: F32 = 0,
}

pub fn Spotlight.new(world: World) -> Spotlight { Spotlight { subject: last_in_line(world) } }

// The bag that was chosen. Once that has gone, it's the oldest that the card is still coming in.
pub fn Spotlight.bag(self, world: World) -> Bag? {
  if world.post.bags.first_where(bag => bag.number == @chosen_bag) is some(bag) { return bag }
  subject = try @subject
  if world.post.mailboxes[subject.reader].has_received(subject.card.id) { return none }
  world.post.bags.first_where(bag => bag.is_taking(subject.card.id, subject.reader))
}

// The frame is on that bag if there is one, and otherwise on the card until it leaves its orbit.
pub fn Spotlight.framed(self, world: World) -> Framed? {
  if @bag(world) is some(bag) {
    return Framed { target: :bag(bag.number), place: world.place_of(bag) }
  }

  subject = try @subject
  (club, id) = (subject.reader, subject.card.id)
  satellite = try in_orbit(world, club, id)
  Framed { target: :card(club, id), place: world.chart.mailbox(club) + satellite.offset() }
}

fn in_orbit(world: World, club: Club, id: CardId) -> Satellite? {
  world.clubhouses[club].orbit.satellites.first_where(satellite => satellite.card.id == id)
}

// This is for a pointer that moves. Otherwise each card that drifted under it would take over.
pub fn Spotlight.point_at(edit self, world: World, target: Target) {
  claim every bag in world.post.bags {
    if target == :bag(bag.number) {
      frames(self, bag, world) and @subject is some(subject) and tells_of(subject, bag, world)
    }
  }

  match target {
    :card(club, id) => {
      satellite = in_orbit(world, club, id) else return
      self = Spotlight { subject: Subject { card: satellite.card, reader: club } }
    }
    :bag(number) => {
      bag = world.post.bags.first_where(one => one.number == number) else return
      self = Spotlight { subject: subject_of(bag, world), chosen_bag: number }
    }
    :route(_) | :club(_) | :squall | :nothing => return
  }
}

// Goes forward or back through all the cards in orbit and then all the bags, for the keyboard.
pub fn Spotlight.skip(edit self, world: World, steps: Int) {
  // It goes from each bag to the next, and passes over none.
  claim every at, bag in world.post.bags {
    if frames(old self, bag, world) and 0 <= at + steps < world.post.bags.size {
      frames(self, world.post.bags[at + steps], world)
    }
  }

  round = cards_in_orbit(world) + world.post.bags.map(bag => Target.bag(bag.number))
  if round.is_empty() { return }
  current = @framed(world)?.target else :nothing
  next = if round.find(current) is some(at) { at + steps } else { min(steps, 0) }
  @point_at(world, round[next.floor_mod(round.size)])
}

fn cards_in_orbit(world: World) -> List<Target> {
  world.clubhouses.flat_map(
    clubhouse => clubhouse.orbit.satellites.map(one => Target.card(clubhouse.club, one.card.id))
  )
}

pub fn Spotlight.step(edit self, world: World, seconds: F32) {
  if @subject is some(subject) and @bag(world) is none {
    if status.at_club(world.post, subject.card, subject.reader) == :opened { @lingered += seconds }
  }

  if @subject is none or @lingered > lingering_seconds {
    if last_in_line(world) is some(subject) { self = Spotlight { subject } }
  }
}

// Whether this is the bag that H and D would act on, and the frame is drawn around it.
spec fn frames(spotlight: Spotlight, bag: Bag, world: World) -> Bool {
  spotlight.subject is not none
    and spotlight.bag(world)?.number == bag.number
    and spotlight.framed(world) is some(framed)
    and framed.target == :bag(bag.number)
    and identical(framed.place, world.place_of(bag))
}

// A bag is shown for one of its addressees, and as on its way for as long as any of them lacks it.
spec fn tells_of(subject: Subject, bag: Bag, world: World) -> Bool {
  subject.card == bag.card
    and bag.addressees.has(subject.reader)
    and if world.post.mailboxes[subject.reader].has_received(bag.card.id) {
      every club in bag.addressees { world.post.mailboxes[club].has_received(bag.card.id) }
    }
}

// The reader is the bag's next stop if it can be, but a club that has had a spare copy comes last.
fn subject_of(bag: Bag, world: World) -> Subject {
  lacking = bag.addressees.filter(club => not world.post.mailboxes[club].has_received(bag.card.id))
  readers = if lacking.is_empty() { bag.addressees } else { lacking }
  reader = if readers.has(bag.to) { bag.to } else { readers[0] }
  Subject { card: bag.card, reader }
}

// The newest card in the fullest mailbox, which is likely to wait the longest.
fn last_in_line(world: World) -> Subject? {
  mailbox = try world.post.mailboxes.max_by(one => one.held.size)
  Subject { card: try mailbox.held.last(), reader: mailbox.club }
}
