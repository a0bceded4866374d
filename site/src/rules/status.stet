// How far a card has got at one of the clubs that it's addressed to.
import ./card { Card, CardId, includes }
import ./clubs { Club }
import ./mailbox { Mailbox }
import ./post { Post, every_missing_card_is_in_a_bag, is_missing }

// `keeps_waiting` counts the reader's held cards that need this one. `held_too` has the cards that
// this one needs which have come, but are held in the same mailbox.
pub type Status =
  | on_its_way(keeps_waiting: Int)
  | held(missing: List<CardId>, held_too: List<CardId>)
  | opened

pub fn at_club(post: Post, card: Card, club: Club) -> Status {
  spec reader = post.mailboxes[club]
  claim (result is :opened) == includes(reader.diary.entries, card.id)
  claim (result is :held(_, _)) == includes(reader.held, card.id)

  claim if result is :on_its_way(waiting) {
    waiting == reader.held.count(other => other.past.has(card.id))
  }

  // A held card is said to wait for just the cards that are missing, and names each of them once.
  claim if result is :held(named, _) and reader.held.has(card) {
    every id: CardId {
      named.count(other => other == id) == if is_missing(id, card, reader) { 1 } else { 0 }
    }
  }

  // The two lists account once for each card by which the reader's counts fall short, and no other.
  claim if result is :held(named, held_too) and reader.held.has(card) {
    every id: CardId {
      named.count(other => other == id) + held_too.count(other => other == id)
        == if reader.diary.counts[id.writer] < id.number <= card.counts[id.writer] { 1 } else { 0 }
    }
  }

  mailbox = post.mailboxes[club]
  if mailbox.diary.has(card.id) { return :opened }
  if not mailbox.has_received(card.id) {
    return :on_its_way(mailbox.held.count(waiting => waiting.follows(card.id)))
  }

  var missing = List<CardId>()
  for at, bag in post.bags {
    invariant every id in missing { is_missing(id, card, reader) }
    invariant every id: CardId { missing.count(other => other == id) <= 1 }
    invariant every seen in post.bags[..at] {
      if post.is_awaited(seen, club, card) { missing.has(seen.card.id) }
    }

    is_new = not missing.has(bag.card.id)
    if is_new and post.is_awaited(bag, club, card) { missing.push(bag.card.id) }
  }

  prove if reader.held.has(card) {
    every id: CardId { missing.has(id) == is_missing(id, card, reader) }
  } by {
    every_missing_card_is_in_a_bag(post, club, card)
  }

  :held(in_order(missing), in_order(held_before(card, mailbox)))
}

// The mailbox's held cards that came before this one.
fn held_before(card: Card, mailbox: Mailbox) -> List<CardId> {
  claim every id: CardId {
    result.count(other => other == id)
      == if card.past.has(id) and includes(mailbox.held, id) { 1 } else { 0 }
  }

  var found = List<CardId>()
  for at, waiting in mailbox.held {
    invariant every id: CardId {
      found.count(other => other == id)
        == if card.past.has(id) and includes(mailbox.held[..at], id) { 1 } else { 0 }
    }

    if card.follows(waiting.id) { found.push(waiting.id) }
  }

  found
}

fn in_order(ids: [CardId]) -> List<CardId> { ids.sorted_by(id => (id.writer, id.number)) }
