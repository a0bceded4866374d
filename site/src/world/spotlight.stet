// The one card that the page shows in full. It's whichever the learner last chose, and otherwise
// one that's being held. A bag that's chosen is followed for as long as it's out, and a card until
// it opens.
import shading { Vec2 }
import ../rules/bag { Bag }
import ../rules/card { Card }
import ../rules/clubs { Club }
import ../rules/status
import ./targets { Target }
import ./world { World }

const lingering_seconds: F32 = 2.5

// A card has several addressees, and its story is different for each. It can be in several bags at
// once, so `chosen_bag` has the number of the one that the learner chose it in, if they did.
pub data Subject { card: Card, reader: Club, chosen_bag: Int? = none }

pub type Spotlight { pub readonly subject: Subject? = none, lingered: F32 = 0 }

pub fn Spotlight.new(world: World) -> Spotlight { Spotlight { subject: last_in_line(world) } }

// This is for a pointer that moves. Otherwise each card that drifted under it would take over.
pub fn Spotlight.point_at(edit self, world: World, target: Target) {
  claim every bag in world.post.bags {
    if target == :bag(bag.number) {
      frames(self, bag, world) and @subject is some(subject) and tells_of(subject, bag, world)
    }
  }

  if pointed_at(world, target) is some(subject) { (@subject, @lingered) = (subject, 0) }
}

// Goes forward or back through all the cards in orbit and then all the bags, for the keyboard.
pub fn Spotlight.skip(edit self, world: World, steps: Int) {
  // It goes from each bag to the next, and passes over none.
  claim every at, bag in world.post.bags {
    if frames(old self, bag, world) and 0 <= at + steps < world.post.bags.size {
      frames(self, world.post.bags[at + steps], world)
    }
  }

  all = cards_in_orbit(world) + world.post.bags.map(bag => subject_of(bag, world))
  if all.is_empty() { return }
  next = if @subject?.position(world) is some(at) { at + steps } else { min(steps, 0) }
  (@subject, @lingered) = (all[next.floor_mod(all.size)], 0)
}

fn cards_in_orbit(world: World) -> List<Subject> {
  world.clubhouses.flat_map(clubhouse => clubhouse.orbit.satellites.map(satellite => Subject {
    card: satellite.card,
    reader: clubhouse.club,
  }))
}

// How far the frame has got in that round.
fn Subject.position(self, world: World) -> Int? {
  cards = cards_in_orbit(world)
  if @bag(world) is some(framed) {
    return cards.size + try world.post.bags.find_where(bag => bag.number == framed.number)
  }

  cards.find_where(one => one.card.id == @card.id and one.reader == @reader)
}

pub fn Spotlight.step(edit self, world: World, seconds: F32) {
  if @subject is some(subject) and subject.bag(world) is none {
    if status.at_club(world.post, subject.card, subject.reader) == :opened { @lingered += seconds }
  }

  if @subject is none or @lingered > lingering_seconds {
    if last_in_line(world) is some(subject) { (@subject, @lingered) = (subject, 0) }
  }
}

// Whether this is the bag that H and D would act on, and the frame is drawn around it.
spec fn frames(spotlight: Spotlight, bag: Bag, world: World) -> Bool {
  spotlight.subject is some(subject)
    and subject.bag(world)?.number == bag.number
    and identical(subject.place(world), some(world.place_of(bag)))
}

// A bag is shown for one of its addressees, and as on its way for as long as any of them lacks it.
spec fn tells_of(subject: Subject, bag: Bag, world: World) -> Bool {
  subject.card == bag.card
    and bag.addressees.has(subject.reader)
    and if world.post.mailboxes[subject.reader].has_received(bag.card.id) {
      every club in bag.addressees { world.post.mailboxes[club].has_received(bag.card.id) }
    }
}

fn pointed_at(world: World, target: Target) -> Subject? {
  if target is :card(club, id) {
    satellite = try world.clubhouses[club].orbit.satellites.first_where(one => one.card.id == id)
    return Subject { card: satellite.card, reader: club }
  }

  :bag(number) = target else return none
  subject_of(try world.post.bags.first_where(one => one.number == number), world)
}

// The reader is the bag's next stop if it can be, but a club that has had a spare copy comes last.
fn subject_of(bag: Bag, world: World) -> Subject {
  lacking = bag.addressees.filter(club => not world.post.mailboxes[club].has_received(bag.card.id))
  readers = if lacking.is_empty() { bag.addressees } else { lacking }
  reader = if readers.has(bag.to) { bag.to } else { readers[0] }
  Subject { card: bag.card, reader, chosen_bag: bag.number }
}

// The newest card in the fullest mailbox, which is likely to wait the longest.
fn last_in_line(world: World) -> Subject? {
  mailbox = try world.post.mailboxes.max_by(one => one.held.size)
  Subject { card: try mailbox.held.last(), reader: mailbox.club }
}

// Where it is on the chart, which is nowhere once it has been read and its chosen bag has gone.
pub fn Subject.place(self, world: World) -> Vec2? {
  if @bag(world) is some(bag) { return world.place_of(bag) }
  in_orbit = world.clubhouses[@reader].orbit.satellites.first_where(one => one.card.id == @card.id)
  world.chart.mailbox(@reader) + (try in_orbit).offset()
}

// The bag that was chosen. Once that has gone, it's the oldest that the card is still coming in.
pub fn Subject.bag(self, world: World) -> Bag? {
  if world.post.bags.first_where(bag => bag.number == @chosen_bag) is some(bag) { return bag }
  if world.post.mailboxes[@reader].has_received(@card.id) { return none }
  world.post.bags.first_where(bag => bag.is_taking(@card.id, @reader))
}
