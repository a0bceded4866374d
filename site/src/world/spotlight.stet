// The one card that the page shows in full. It's whichever the learner last chose, and otherwise
// one that's being held. A bag that's chosen is followed for as long as it's out, and a card until
// it opens.
import shading { Vec2 }
import ../rules/bag { Bag }
import ../rules/card { Card, CardId, includes }
import ../rules/clubs { Club }
import ../rules/mailbox { Mailbox }
import ../rules/post { every_missing_card_is_in_a_bag, is_missing }
import ./targets { Target }
import ./world { World }

const lingering_seconds: F32 = 2.5

// A card has several addressees, and its story is different for each. It can be in several bags at
// once, so `chosen_bag` has the number of the one that the learner chose it in, if they did.
pub data Subject { card: Card, reader: Club, chosen_bag: Int? = none }

// `keeps_waiting` counts the reader's held cards that need this one. `held_too` has the cards that
// this one needs which have come, but are held in the same mailbox.
pub type Status =
  | on_its_way(keeps_waiting: Int)
  | held(missing: List<CardId>, held_too: List<CardId>)
  | opened

pub type Spotlight { pub readonly subject: Subject? = none, lingered: F32 = 0 }

pub fn Spotlight.new(world: World) -> Spotlight { Spotlight { subject: last_in_line(world) } }

// This is for a pointer that moves. Otherwise each card that drifted under it would take over.
pub fn Spotlight.point_at(edit self, world: World, target: Target) {
  claim every bag in world.post.bags {
    if target == :bag(bag.number) {
      frames(self, bag, world) and @subject is some(subject) and tells_of(subject, bag, world)
    }
  }

  if pointed_at(world, target) is some(subject) { (@subject, @lingered) = (subject, 0) }
}

// Goes forward or back through all the cards in orbit and then all the bags, for the keyboard.
pub fn Spotlight.skip(edit self, world: World, steps: Int) {
  // It goes from each bag to the next, and passes over none.
  claim every at, bag in world.post.bags {
    if frames(old self, bag, world) and 0 <= at + steps < world.post.bags.size {
      frames(self, world.post.bags[at + steps], world)
    }
  }

  all = cards_in_orbit(world) + world.post.bags.map(bag => subject_of(bag, world))
  if all.is_empty() { return }
  next = if @subject?.position(world) is some(at) { at + steps } else { min(steps, 0) }
  (@subject, @lingered) = (all[next.floor_mod(all.size)], 0)
}

fn cards_in_orbit(world: World) -> List<Subject> {
  world.clubhouses.flat_map(clubhouse => clubhouse.orbit.satellites.map(satellite => Subject {
    card: satellite.card,
    reader: clubhouse.club,
  }))
}

// How far the frame has got in that round.
fn Subject.position(self, world: World) -> Int? {
  cards = cards_in_orbit(world)
  if @bag(world) is some(framed) {
    return cards.size + try world.post.bags.find_where(bag => bag.number == framed.number)
  }

  cards.find_where(one => one.card.id == @card.id and one.reader == @reader)
}

pub fn Spotlight.step(edit self, world: World, seconds: F32) {
  if @subject?.status(world) == Status.opened and @subject?.bag(world) is none {
    @lingered += seconds
  }

  if @subject is none or @lingered > lingering_seconds {
    if last_in_line(world) is some(subject) { (@subject, @lingered) = (subject, 0) }
  }
}

// Whether this is the bag that H and D would act on, and the frame is drawn around it.
spec fn frames(spotlight: Spotlight, bag: Bag, world: World) -> Bool {
  spotlight.subject is some(subject)
    and subject.bag(world)?.number == bag.number
    and identical(subject.place(world), some(world.place_of(bag)))
}

// A bag is shown for one of its addressees, and as on its way for as long as any of them lacks it.
spec fn tells_of(subject: Subject, bag: Bag, world: World) -> Bool {
  subject.card == bag.card
    and bag.addressees.has(subject.reader)
    and if world.post.mailboxes[subject.reader].has_received(bag.card.id) {
      every club in bag.addressees { world.post.mailboxes[club].has_received(bag.card.id) }
    }
}

fn pointed_at(world: World, target: Target) -> Subject? {
  if target is :card(club, id) {
    satellite = try world.clubhouses[club].orbit.satellites.first_where(one => one.card.id == id)
    return Subject { card: satellite.card, reader: club }
  }

  :bag(number) = target else return none
  subject_of(try world.post.bags.first_where(one => one.number == number), world)
}

// The reader is the bag's next stop if it can be, but a club that has had a spare copy comes last.
fn subject_of(bag: Bag, world: World) -> Subject {
  lacking = bag.addressees.filter(club => not world.post.mailboxes[club].has_received(bag.card.id))
  readers = if lacking.is_empty() { bag.addressees } else { lacking }
  reader = if readers.has(bag.to) { bag.to } else { readers[0] }
  Subject { card: bag.card, reader, chosen_bag: bag.number }
}

// The newest card in the fullest mailbox, which is likely to wait the longest.
fn last_in_line(world: World) -> Subject? {
  mailbox = try world.post.mailboxes.max_by(one => one.held.size)
  Subject { card: try mailbox.held.last(), reader: mailbox.club }
}

pub fn Subject.status(self, world: World) -> Status {
  spec reader = world.post.mailboxes[@reader]
  claim (result is :opened) == includes(reader.diary.entries, @card.id)
  claim (result is :held(_, _)) == includes(reader.held, @card.id)

  claim if result is :on_its_way(waiting) {
    waiting == reader.held.count(card => card.past.has(@card.id))
  }

  // A held card is said to wait for just the cards that are missing, and names each of them once.
  claim if result is :held(named, _) and reader.held.has(@card) {
    every id: CardId {
      named.count(other => other == id) == if is_missing(id, @card, reader) { 1 } else { 0 }
    }
  }

  // The two lists account once for each card by which the reader's counts fall short, and no other.
  claim if result is :held(named, held_too) and reader.held.has(@card) {
    every id: CardId {
      named.count(other => other == id) + held_too.count(other => other == id)
        == if reader.diary.counts[id.writer] < id.number <= @card.counts[id.writer] { 1 } else { 0 }
    }
  }

  mailbox = world.post.mailboxes[@reader]
  if mailbox.diary.has(@card.id) { return :opened }
  if not mailbox.has_received(@card.id) {
    return :on_its_way(mailbox.held.count(waiting => waiting.follows(@card.id)))
  }

  var missing = List<CardId>()
  for at, bag in world.post.bags {
    invariant every id in missing { is_missing(id, @card, reader) }
    invariant every id: CardId { missing.count(other => other == id) <= 1 }
    invariant every seen in world.post.bags[..at] {
      if world.post.is_awaited(seen, @reader, @card) { missing.has(seen.card.id) }
    }

    is_new = not missing.has(bag.card.id)
    if is_new and world.post.is_awaited(bag, @reader, @card) { missing.push(bag.card.id) }
  }

  prove if reader.held.has(@card) {
    every id: CardId { missing.has(id) == is_missing(id, @card, reader) }
  } by {
    every_missing_card_is_in_a_bag(world.post, @reader, @card)
  }

  :held(in_order(missing), in_order(held_before(@card, mailbox)))
}

// The mailbox's held cards that came before this one.
fn held_before(card: Card, mailbox: Mailbox) -> List<CardId> {
  claim every id: CardId {
    result.count(other => other == id)
      == if card.past.has(id) and includes(mailbox.held, id) { 1 } else { 0 }
  }

  var found = List<CardId>()
  for at, waiting in mailbox.held {
    invariant every id: CardId {
      found.count(other => other == id)
        == if card.past.has(id) and includes(mailbox.held[..at], id) { 1 } else { 0 }
    }

    if card.follows(waiting.id) { found.push(waiting.id) }
  }

  found
}

fn in_order(ids: [CardId]) -> List<CardId> { ids.sorted_by(id => (id.writer, id.number)) }

// Where it is on the chart, which is nowhere once it has been read and its chosen bag has gone.
pub fn Subject.place(self, world: World) -> Vec2? {
  if @bag(world) is some(bag) { return world.place_of(bag) }
  in_orbit = world.clubhouses[@reader].orbit.satellites.first_where(one => one.card.id == @card.id)
  world.chart.mailbox(@reader) + (try in_orbit).offset()
}

// The bag that was chosen. Once that has gone, it's the oldest that the card is still coming in.
pub fn Subject.bag(self, world: World) -> Bag? {
  if world.post.bags.first_where(bag => bag.number == @chosen_bag) is some(bag) { return bag }
  if world.post.mailboxes[@reader].has_received(@card.id) { return none }
  world.post.bags.first_where(bag => bag.is_taking(@card.id, @reader))
}
