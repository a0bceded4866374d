// The whole postal service: every club's mailbox, and the bags between them. Other modules choose
// who writes, which way a bag goes and when it lands, and the rules hold whatever they choose.
import ./bag { Bag, is_on_its_way, is_signposted, legs_left, pack }
import ./card { Card, CardId, Message, includes }
import ./clubs { Club, club_count, others }
import ./diary { Diary }
import ./mailbox { Mailbox }
import ./signposts { Signposts, each_leg_is_nearer, lead_everywhere, legs_by }

// `ledger` has every card that any club has written, in the order that they were written.
pub type Post {
  pub readonly mailboxes: [Mailbox; club_count],
  pub readonly bags: List<Bag> = [],
  pub readonly ledger: Diary = Diary(),
  pub readonly bags_sent: Int = 0,
}
  // No card is ever lost. For each club, it has either arrived or is in a bag that's bound there.
  claim every card in @ledger.entries {
    every club: Club {
      @mailboxes[club].has_received(card.id) or is_on_its_way(@bags, card.id, club)
    }
  }
  // No card is ever made up or altered.
  claim every bag in @bags { @ledger.entries.has(bag.card) }
  claim every club: Club { is_genuine(@mailboxes[club], club, @ledger) }
  claim is_handed_down(@ledger.entries)
  // No bag flies for nobody.
  claim every bag in @bags { not bag.addressees.is_empty() }
  // No two bags share a number, so a hand or a pin holds up just one.
  claim every later, bag in @bags {
    bag.number < @bags_sent and every earlier in 0..later { @bags[earlier].number < bag.number }
  }

spec fn is_genuine(mailbox: Mailbox, club: Club, ledger: Diary) -> Bool {
  mailbox.club == club
    and (every card in mailbox.held { ledger.entries.has(card) })
    and (every card in mailbox.diary.entries { ledger.entries.has(card) })
    and mailbox.diary.counts[club] == ledger.counts[club]
}

// A card's past takes in the past of each card that's in it.
spec fn is_handed_down(cards: [Card]) -> Bool {
  every later in cards {
    every earlier in cards {
      if later.past.has(earlier.id) {
        every id in earlier.past { later.past.has(id) }
      }
    }
  }
}

// Each bag that's out is either just as it was, or has a number that hadn't been given then.
pub spec fn are_same_or_new(post: Post, earlier: Post) -> Bool {
  post.bags_sent >= earlier.bags_sent and every bag in post.bags {
    bag.number >= earlier.bags_sent or any kept in earlier.bags { identical(kept, bag) }
  }
}

// What became of a bag's card at the club where it landed.
pub type Outcome = opened(List<Card>) | held | duplicate | passed_on

pub spec fn opened_by(outcome: Outcome) -> [Card] {
  if outcome is :opened(cards) { cards } else { [] }
}

pub fn Post.new() -> Post {
  Post { mailboxes: [Mailbox(0), Mailbox(1), Mailbox(2), Mailbox(3), Mailbox(4), Mailbox(5)] }
}

// A club writes a card, and addresses it to all the others.
pub fn Post.write(edit self, writer: Club, message: Message, signposts: Signposts) -> Card {
  claim every id: CardId {
    result.past.has(id) == includes(old @mailboxes[writer].diary.entries, id)
  }

  claim result.id.writer == writer and result.message == message
  claim identical(@ledger.entries, old @ledger.entries + [result])

  // It goes into its writer's diary, and nothing else changes in any mailbox.
  claim identical(@mailboxes[writer].diary.entries, old @mailboxes[writer].diary.entries + [result])
  claim identical(@mailboxes[writer].held, old @mailboxes[writer].held)
  claim every club: Club {
    club == writer or identical(@mailboxes[club], (old @mailboxes)[club])
  }

  // The bags that were out are left alone, and the new ones set off by the signposts.
  claim are_same_or_new(self, old self)
  claim @bags.size >= old @bags.size and identical(@bags[..old @bags.size], old @bags)
  claim every bag in @bags[old @bags.size..] {
    bag.card == result
      and bag.from == writer
      and bag.progress == 0
      and is_signposted(bag, signposts)
  }

  card = @mailboxes[writer].write(message)
  @ledger.enter(card)

  // Only the writer's count has moved, in its own diary and in the ledger alike.
  prove every club: Club { is_genuine(@mailboxes[club], club, @ledger) } by {
    prove is_genuine((old @mailboxes)[club], club, old @ledger)
    cases club == writer
  }

  send(edit @bags, edit @bags_sent, pack(card, others(writer), writer, signposts))
  card
}

pub fn Post.carry(edit self, at: Size, distance: F32) {
  require at < @bags.size
  claim identical(self, Post { ..old self, bags: @bags }) and @bags.size == old @bags.size
  claim every k, bag in old @bags {
    identical(
      @bags[k],
      if k == at { Bag { ..bag, progress: bag.progress + distance } } else { bag },
    )
  }

  @bags[at].progress += distance
}

// A bag ends its leg. The club there takes its own copy, and sends on the rest.
pub fn Post.land(edit self, at: Size, signposts: Signposts) -> Outcome {
  require at < @bags.size
  spec landing = old @bags[at]
  spec before = (old @mailboxes)[landing.to]
  spec is_for_club = landing.addressees.has(landing.to)
  spec is_new = is_for_club and not before.has_received(landing.card.id)

  // The club gets this card if it's addressed there, and no other. Nothing else is touched.
  claim every id: CardId {
    @mailboxes[landing.to].has_received(id)
      == (before.has_received(id) or (is_for_club and id == landing.card.id))
  }

  claim every club: Club {
    (club == landing.to and is_new) or identical(@mailboxes[club], (old @mailboxes)[club])
  }

  claim identical(@ledger, old @ledger)

  // Each card that was held there, or has just come, is now either held or opened.
  claim every card: Card {
    (@mailboxes[landing.to].held.has(card) or opened_by(result).has(card))
      == (before.held.has(card) or (is_new and card == landing.card))
  }

  // The outcome says what happened.
  claim match result {
    :passed_on => not is_for_club
    :duplicate => is_for_club and not is_new
    :held => is_new and includes(@mailboxes[landing.to].held, landing.card.id)
    :opened(cards) => is_new and cards.first() == landing.card
  }

  // The cards that it reports as opened are just those that went into the club's diary.
  claim identical(@mailboxes[landing.to].diary.entries, before.diary.entries + opened_by(result))

  // The other bags are left alone, and what's sent on goes by the signposts.
  spec kept = old @bags.size - 1
  claim are_same_or_new(self, old self)
  claim @bags.size >= kept and identical(@bags[..kept], (old @bags)[..at] + (old @bags)[at + 1..])
  claim every bag in @bags[kept..] {
    bag.card == landing.card
      and bag.from == landing.to
      and bag.progress == 0
      and is_signposted(bag, signposts)
      and every club in bag.addressees { landing.addressees.has(club) }
  }

  // Each of the bag's addressees has one leg fewer to wait for, so no card goes round in circles.
  claim if lead_everywhere(signposts) {
    every club: Club {
      legs_left(@bags, club, signposts)
        == legs_left(old @bags, club, signposts)
          - (if landing.addressees.has(club) { 1 } else { 0 })
    }
  }

  bag = @bags.remove(at)
  onward = bag.addressees.filter(club => club != bag.to)

  // The next leg is the first of those that each addressee had left from here.
  prove every club in onward {
    if lead_everywhere(signposts) {
      legs_by(signposts, bag.to, club) == 1 + legs_by(signposts, signposts[bag.to][club], club)
    }
  } by {
    // That's so of any signposts that lead everywhere.
    each_leg_is_nearer(signposts, bag.to, club)
  }

  send(edit @bags, edit @bags_sent, pack(bag.card, onward, bag.to, signposts))

  // Every other bag is still out, and this one's card goes on to the rest of its addressees.
  prove every k, other in old @bags {
    every club in other.addressees {
      (k == at and club == bag.to) or is_on_its_way(@bags, other.card.id, club)
    }
  }

  if not bag.addressees.has(bag.to) { return :passed_on }
  if @mailboxes[bag.to].has_received(bag.card.id) { return :duplicate }
  opened = @mailboxes[bag.to].receive(bag.card)
  if opened.is_empty() { :held } else { :opened(opened) }
}

// A bag is handed in at a club, wherever it was bound, and lands there as if it were addressed
// there. Its card goes on only to the clubs that would otherwise never get it.
pub fn Post.deliver(edit self, at: Size, club: Club, signposts: Signposts) -> Outcome {
  require at < @bags.size
  spec handed = old @bags[at]
  spec before = (old @mailboxes)[club]
  spec is_new = not before.has_received(handed.card.id)
  spec others = (old @bags)[..at] + (old @bags)[at + 1..]

  // The club gets this card and no other, and no other club gets any.
  claim every id: CardId {
    @mailboxes[club].has_received(id) == (before.has_received(id) or id == handed.card.id)
  }

  claim every other: Club {
    (other == club and is_new) or identical(@mailboxes[other], (old @mailboxes)[other])
  }

  claim identical(@ledger, old @ledger)

  // The outcome says what happened, as for any landing.
  claim match result {
    :passed_on => false
    :duplicate => not is_new
    :held => is_new and includes(@mailboxes[club].held, handed.card.id)
    :opened(cards) => is_new and cards.first() == handed.card
  }

  claim identical(@mailboxes[club].diary.entries, before.diary.entries + opened_by(result))
  claim every card: Card {
    (@mailboxes[club].held.has(card) or opened_by(result).has(card))
      == (before.held.has(card) or (is_new and card == handed.card))
  }

  // The other bags are left alone. A new one is only for clubs that had no other way to get the
  // card.
  claim @bags.size >= others.size and identical(@bags[..others.size], others)
  claim every bag in @bags[others.size..] {
    bag.number >= old @bags_sent
      and bag.card == handed.card
      and bag.from == club
      and is_signposted(bag, signposts)
      and every other in bag.addressees {
        not @mailboxes[other].has_received(handed.card.id)
          and not is_on_its_way(others, handed.card.id, other)
      }
  }

  @redirect(at, club)
  @land(at, signposts)
}

fn Post.redirect(edit self, at: Size, club: Club) {
  require at < @bags.size

  stranded = @bags[at].addressees.filter(other => other != club and @relies_on(@bags[at], other))
  @bags[at] = Bag { ..@bags[at], to: club, addressees: [club] + stranded }
}

// Whether the club lacks this bag's card, and no other bag is bringing it.
fn Post.relies_on(self, bag: Bag, club: Club) -> Bool {
  not @mailboxes[club].has_received(bag.card.id)
    and not @bags.any(other => other.number != bag.number and other.is_taking(bag.card.id, club))
}

// Sends `to` a spare copy of each card that `from` has opened and it lacks, unless one is flying
// straight there already. `held_up` has the numbers of the bags that aren't flying. The spares
// leave one after another, and whichever copy lands second is dropped.
pub fn Post.send_spares(edit self, from: Club, to: Club, held_up: Set<Int>) {
  claim identical(@mailboxes, old @mailboxes) and identical(@ledger, old @ledger)
  claim identical(@bags[..old @bags.size], old @bags) and @bags_sent >= old @bags_sent
  claim every spare in @bags[old @bags.size..] {
    spare.number >= old @bags_sent
      and spare.from == from
      and spare.to == to
      and spare.addressees == [to]
      and includes(@mailboxes[from].diary.entries, spare.card.id)
      and not @mailboxes[to].has_received(spare.card.id)
  }

  // A spare goes only if no bag was flying straight there.
  claim every spare in @bags[old @bags.size..] {
    not is_flying_straight(old @bags, spare.card.id, from, to, held_up)
  }

  claim every card in @mailboxes[from].diary.entries {
    @mailboxes[to].has_received(card.id)
      or is_flying_straight(old @bags, card.id, from, to, held_up)
      or any spare in @bags[old @bags.size..] { spare.card.id == card.id }
  }

  flying = @bags.filter(bag => bag.from == from and bag.to == to and not held_up.has(bag.number))
  var spares = List<Bag>()
  for at, bag in @bags {
    invariant every spare in spares {
      spare.from == from
        and spare.to == to
        and spare.addressees == [to]
        and @mailboxes[from].diary.has(spare.card.id)
        and not @mailboxes[to].has_received(spare.card.id)
        and not is_flying_straight(@bags, spare.card.id, from, to, held_up)
    }

    invariant every done in @bags[..at] {
      if @mailboxes[from].diary.has(done.card.id)
          and not @mailboxes[to].has_received(done.card.id) {
        is_flying_straight(@bags, done.card.id, from, to, held_up)
          or any spare in spares { spare.card.id == done.card.id }
      }
    }

    id = bag.card.id
    if not @mailboxes[from].diary.has(id) or @mailboxes[to].has_received(id) { continue }
    if flying.any(other => other.is_taking(id, to)) { continue }
    if spares.any(spare => spare.card.id == id) { continue }
    spares.push(Bag {
      card: bag.card,
      addressees: [to],
      from,
      to,
      progress: F32(spares.size) * -0.15,
    })
  }

  send(edit @bags, edit @bags_sent, spares)
}

spec fn is_flying_straight(
  bags: [Bag],
  id: CardId,
  from: Club,
  to: Club,
  held_up: Set<Int>,
) -> Bool {
  any bag in bags {
    bag.card.id == id
      and bag.from == from
      and bag.to == to
      and bag.addressees.has(to)
      and not held_up.has(bag.number)
  }
}

// Gives each new bag a number of its own, by which a hand can keep hold of it.
fn send(edit bags: List<Bag>, edit bags_sent: Int, packed: [Bag]) {
  claim has_loads_of(bags, old bags) and has_loads_of(bags, packed)
  claim every bag in bags { (old bags + packed).any(source => source.card == bag.card) }
  claim bags_sent == old bags_sent + packed.size
  claim bags.size == old bags.size + packed.size and identical(bags[..old bags.size], old bags)
  claim every k, bag in packed {
    identical(bags[old bags.size + k], Bag { ..bag, number: old bags_sent + k })
  }

  claim every signposts: Signposts {
    every club: Club {
      legs_left(bags, club, signposts)
        == legs_left(old bags, club, signposts) + legs_left(packed, club, signposts)
    }
  }

  for bag in packed {
    bags.push(Bag { ..bag, number: bags_sent })
    bags_sent += 1
  }
}

spec fn has_loads_of(bags: [Bag], sources: [Bag]) -> Bool {
  every source in sources {
    every club in source.addressees { is_on_its_way(bags, source.card.id, club) }
  }
}

// A card is missing for another if it came before that one, and is neither open nor held here.
pub spec fn is_missing(id: CardId, card: Card, mailbox: Mailbox) -> Bool {
  card.past.has(id) and not includes(mailbox.diary.entries, id) and not includes(mailbox.held, id)
}

// Whether this bag is bringing the club a card that's missing for `card`.
pub fn Post.is_awaited(self, bag: Bag, club: Club, card: Card) -> Bool {
  claim result
    == (is_missing(bag.card.id, card, @mailboxes[club]) and is_on_its_way([bag], bag.card.id, club))

  bag.addressees.has(club)
    and card.follows(bag.card.id)
    and not @mailboxes[club].has_received(bag.card.id)
}

// Held cards never just wait for each other. Each one waits for a card that's still in a bag.
pub proof fn every_held_card_awaits_a_bag(post: Post, club: Club, card: Card) {
  require post.mailboxes[club].held.has(card)
  claim any bag in post.bags {
    bag.addressees.has(club) and is_missing(bag.card.id, card, post.mailboxes[club])
  }

  if post.ledger.entries.find(card) is some(at) { trace_to_bag(post, club, at) }
}

// Nor does it wait for any card that will never come.
pub proof fn every_missing_card_is_in_a_bag(post: Post, club: Club, card: Card) {
  require post.mailboxes[club].held.has(card)
  claim every id in card.past {
    if is_missing(id, card, post.mailboxes[club]) { is_on_its_way(post.bags, id, club) }
  }
}

// Once no bag is bound for a club, it has opened every card that anyone wrote.
pub proof fn every_card_opens(post: Post, club: Club) {
  require every bag in post.bags { not bag.addressees.has(club) }
  claim every card in post.ledger.entries { post.mailboxes[club].diary.has(card.id) }

  prove every card in post.mailboxes[club].held { false } by {
    every_held_card_awaits_a_bag(post, club, card)
  }
}

// And that's so once it has no legs left to wait for, which each landing counts down.
pub proof fn every_card_opens_in_the_end(post: Post, club: Club, signposts: Signposts) {
  claim legs_left(post.bags, club, signposts) >= 0
  claim if legs_left(post.bags, club, signposts) == 0 {
    every card in post.ledger.entries { includes(post.mailboxes[club].diary.entries, card.id) }
  }

  if legs_left(post.bags, club, signposts) == 0 { every_card_opens(post, club) }
}

// A held card lacks an older one. If that's held too, ask the same of it.
proof fn trace_to_bag(post: Post, club: Club, at: Int) {
  require 0 <= at < post.ledger.entries.size
  require post.mailboxes[club].held.has(post.ledger.entries[at])
  claim any bag in post.bags { post.is_awaited(bag, club, post.ledger.entries[at]) }
  decreases at

  card = post.ledger.entries[at]
  mailbox = post.mailboxes[club]
  prove every before in 0..at {
    older = post.ledger.entries[before]
    if card.past.has(older.id) and not mailbox.diary.has(older.id) {
      any bag in post.bags { post.is_awaited(bag, club, card) }
    }
  } by {
    older = post.ledger.entries[before]
    if mailbox.has_received(older.id) {
      // It has arrived and isn't open, so it's held.
      prove mailbox.held.has(older)
      trace_to_bag(post, club, before)

      // Whatever the older card waits for, this one waits for too.
      prove every bag in post.bags {
        if post.is_awaited(bag, club, older) { post.is_awaited(bag, club, card) }
      }
    } else {
      // It hasn't arrived, and no card is lost.
      prove is_on_its_way(post.bags, older.id, club)
    }
  }
}
