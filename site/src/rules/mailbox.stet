// A club's mailbox, which holds back each card that arrives too soon. It decides from the card and
// its own diary, and knows nothing of other clubs or of the routes.
import ./card { Card, CardId, Message, are_distinct, includes }
import ./clubs { Club }
import ./diary { Diary }

pub type Mailbox {
  pub readonly club: Club,
  pub readonly diary: Diary,
  pub readonly held: List<Card>,
}
  // A card is held only while something that came before it hasn't been opened.
  claim every card in @held {
    any id in card.past { not includes(@diary.entries, id) }
  }
  // It never holds a card that it has opened, or two copies of one.
  claim every card in @held { not @diary.has(card.id) }
  claim are_distinct(@held)
  claim every card in @held { is_possible(card, @club, @diary) }

// Nobody can have read a card of this club's that it hasn't written yet.
pub spec fn is_possible(card: Card, club: Club, diary: Diary) -> Bool {
  card.counts[club] <= diary.counts[club] and (card.id.writer != club or diary.has(card.id))
}

pub fn Mailbox.new(club: Club) -> Mailbox { Mailbox { club, diary: Diary(), held: [] } }

// Whether the card has got here, opened or not.
pub fn Mailbox.has_received(self, id: CardId) -> Bool {
  claim result == (includes(@diary.entries, id) or includes(@held, id))

  @diary.has(id) or @held.any(card => card.id == id)
}

pub fn Mailbox.write(edit self, message: Message) -> Card {
  // The card's past is just what this club had read or sent.
  claim every id: CardId { result.past.has(id) == includes(old @diary.entries, id) }
  claim identical(@diary.entries, old @diary.entries + [result])
  claim identical(@held, old @held) and @club == old @club and result.id.writer == @club
  claim result.message == message

  @diary.write(@club, message)
}

// Takes in a card, and returns all the cards that it opens, in order. A second copy is dropped.
pub fn Mailbox.receive(edit self, card: Card) -> List<Card> {
  proved require is_possible(card, @club, @diary)
  claim identical(@diary.entries, old @diary.entries + result)

  // It keeps this card and all that it had, and makes up no others.
  claim every id: CardId {
    @has_received(id) == (id == card.id or (old self).has_received(id))
  }

  claim every kept in @held { kept == card or (old @held).has(kept) }
  claim every opened in result { opened == card or (old @held).has(opened) }

  claim every waiting in old @held { @held.has(waiting) or result.has(waiting) }
  claim (old self).has_received(card.id) or @held.has(card) or result.has(card)

  // A cascade begins with the card that set it off.
  claim result.is_empty() or result[0] == card
  claim @club == old @club and @diary.counts[@club] == old @diary.counts[@club]
  claim terminates

  if @has_received(card.id) { return [] }
  @held.push(card)
  var opened = List<Card>()
  while @held.find_where(waiting => @diary.is_ready_for(waiting)) is some(at) {
    decreases @held.size
    invariant are_distinct(@held) and @diary.counts[@club] == old @diary.counts[@club]
    invariant every kept in @held { not @diary.has(kept.id) and is_possible(kept, @club, @diary) }
    invariant every kept in @held { kept == card or (old @held).has(kept) }
    invariant every id: CardId {
      (@diary.has(id) or includes(@held, id)) == (id == card.id or (old self).has_received(id))
    }

    next = @held.remove(at)
    @diary.enter(next)
    opened.push(next)
  }

  opened
}
