// What each mailbox has done with the latest cards, in the order that it did those things.
import ./card { Card, CardId, includes }
import ./clubs { Club, all_clubs, club_count }
import ./diary { Diary }
import ./mailbox { Mailbox }
import ./post { Outcome, Post, opened_by }

part proofs/logbook

// Of the cards that every club has opened, this many are kept.
const finished_kept = 200

// `set_off_by` is the card that had just landed, which is the card itself if it didn't wait.
pub type Act = wrote | held | opened(set_off_by: CardId) | thrown_away

// `time` is the world's.
pub data Mark { club: Club, id: CardId, act: Act, time: F64 }

// `cards` are in the order that they were written. `finished` names those that every club has
// opened, in the order that the last club did so. `history` has every mark that was ever made, and
// only the proofs read it.
pub type Logbook {
  pub readonly cards: List<Card> = [],
  pub readonly marks: List<Mark> = [],
  finished: List<CardId> = [],
  history: ProofOnly<List<Mark>> = proof_only([]),
}
  // A card that's kept has all of its marks, in order, and no other card has any.
  claim identical(@marks, @history.filter(mark => includes(@cards, mark.id)))

// The logbook agrees with each mailbox, and has forgotten no card that some club hasn't opened.
pub spec fn is_log_of(logbook: Logbook, mailboxes: [Mailbox; club_count], ledger: Diary) -> Bool {
  opaque

  (every club: Club { is_line_of(logbook.history, club, mailboxes[club]) })
    and (every mark in logbook.history { ledger.has(mark.id) })
    and keeps_enough(logbook.cards, logbook.finished, mailboxes, ledger)
}

spec fn keeps_enough(
  cards: [Card],
  finished: [CardId],
  mailboxes: [Mailbox; club_count],
  ledger: Diary,
) -> Bool {
  (every card in cards { ledger.entries.has(card) })
    and (every id in finished { is_opened_by_all(id, mailboxes) })
    and every card in ledger.entries {
      includes(cards, card.id) or is_opened_by_all(card.id, mailboxes)
    }
}

// The writings and openings on a club's line are its diary. Each card that it's holding has a mark
// to say so, and no card has two, or has one before it has landed.
spec fn is_line_of(history: [Mark], club: Club, mailbox: Mailbox) -> Bool {
  identical(entries_in(history, club), mailbox.diary.entries.map(card => card.id))
    and every id: CardId {
      holdings_in(history, club, id) <= (if mailbox.has_received(id) { 1 } else { 0 })
        and if includes(mailbox.held, id) { holdings_in(history, club, id) == 1 }
    }
}

spec fn entries_in(marks: [Mark], club: Club) -> [CardId] {
  marks.filter(mark => mark.club == club and mark.act is :wrote | :opened(_)).map(mark => mark.id)
}

spec fn holdings_in(marks: [Mark], club: Club, id: CardId) -> Int {
  marks.count(mark => mark.club == club and mark.id == id and mark.act == :held)
}

fn is_opened_by_all(id: CardId, mailboxes: [Mailbox; club_count]) -> Bool {
  claim result == every club: Club { includes(mailboxes[club].diary.entries, id) }

  all_clubs.all(club => mailboxes[club].diary.has(id))
}

pub fn Logbook.new() -> Logbook { Logbook {} }

pub fn Logbook.card(self, id: CardId) -> Card? { @cards.first_where(card => card.id == id) }

pub fn Logbook.note_writing(edit self, card: Card, time: F64, post: Post, before: ProofOnly<Post>) {
  proved require is_log_of(self, before.mailboxes, before.ledger)
    and was_written(card, post, before)
  claim is_log_of(self, post.mailboxes, post.ledger)

  mark = Mark { club: card.id.writer, id: card.id, act: :wrote, time }
  prove not before.ledger.has(card.id)
  proof filter_same(
    @history,
    one => includes(@cards, one.id),
    one => includes(@cards + [card], one.id),
  )
  @cards.push(card)
  @marks.push(mark)
  @history = proof_only(@history + [mark])
  prove every club: Club { is_line_of(@history, club, post.mailboxes[club]) } by {
    writing_extends_line(old @history, mark, card, club, post, before)
  }
}

// `post` is as the landing has left it.
pub fn Logbook.note_landing(
  edit self,
  club: Club,
  id: CardId,
  outcome: Outcome,
  time: F64,
  post: Post,
  before: ProofOnly<Post>,
) {
  proved require is_log_of(self, before.mailboxes, before.ledger)
  proved require has_landed(club, id, outcome, post, before)
  claim is_log_of(self, post.mailboxes, post.ledger)
  claim terminates

  // It makes the marks that the outcome calls for, after all the others.
  claim @history.size >= old @history.size
    and identical(@history[..old @history.size], old @history)
  claim tell_of(@history[old @history.size..], club, id, outcome)

  // A copy can land long after its card has been forgotten, and then leaves no mark.
  made = marks_for(club, id, outcome, time)
  @marks.append(made.filter(mark => @cards.any(card => card.id == mark.id)))
  @history = proof_only(@history + made)
  prove every other: Club { is_line_of(@history, other, post.mailboxes[other]) } by {
    landing_extends_line(old @history, made, other, club, id, outcome, post, before)
  }

  prove every mark in made { post.ledger.has(mark.id) }
  prove keeps_enough(@cards, @finished, post.mailboxes, post.ledger)
  :opened(cards) = outcome else return
  for card in cards {
    invariant identical(@history, old @history + made)
    invariant identical(@marks, @history.filter(mark => includes(@cards, mark.id)))
    invariant keeps_enough(@cards, @finished, post.mailboxes, post.ledger)

    if is_opened_by_all(card.id, post.mailboxes) { @finish(card.id) }
  }
}

fn marks_for(club: Club, id: CardId, outcome: Outcome, time: F64) -> List<Mark> {
  claim tell_of(result, club, id, outcome)

  match outcome {
    :opened(cards) => cards.map(card => Mark { club, id: card.id, act: :opened(id), time })
    :held => [Mark { club, id, act: :held, time }]
    :duplicate => [Mark { club, id, act: :thrown_away, time }]
    :passed_on => []
  }
}

fn Logbook.finish(edit self, id: CardId) {
  claim identical(@history, old @history)
  claim every kept in @finished { kept == id or (old @finished).has(kept) }
  claim every card in @cards { (old @cards).has(card) }
  claim every card in old @cards { @cards.has(card) or (old @finished).has(card.id) }

  @finished.push(id)
  if @finished.size <= finished_kept { return }
  oldest = @finished.remove(0)
  @cards.retain(card => card.id != oldest)
  @marks.retain(mark => mark.id != oldest)
  proof forgetting_a_card(@history, old @cards, @cards, oldest)
}

// These two say what `Post.write` and `Post.land` have just done.
pub spec fn was_written(card: Card, post: Post, before: Post) -> Bool {
  (now, then) = (post.mailboxes[card.id.writer], before.mailboxes[card.id.writer])
  identical(post.ledger.entries, before.ledger.entries + [card])
    and identical(now.diary.entries, then.diary.entries + [card])
    and identical(now.held, then.held)
    and every club: Club {
      club == card.id.writer or identical(post.mailboxes[club], before.mailboxes[club])
    }
}

pub spec fn has_landed(club: Club, id: CardId, outcome: Outcome, post: Post, before: Post) -> Bool {
  (now, then) = (post.mailboxes[club], before.mailboxes[club])
  identical(post.ledger, before.ledger)
    and post.ledger.has(id)
    and identical(now.diary.entries, then.diary.entries + opened_by(outcome))
    and (every other: Club {
      other == club or identical(post.mailboxes[other], before.mailboxes[other])
    })
    and (if outcome is :held { now.has_received(id) and not then.has_received(id) })
    and (every other: CardId {
      if then.has_received(other) { now.has_received(other) }
    })
    and every card in now.held { then.held.has(card) or (outcome is :held and card.id == id) }
}

spec fn tell_of(marks: [Mark], club: Club, id: CardId, outcome: Outcome) -> Bool {
  (every mark in marks { mark.club == club }) and match outcome {
    :opened(cards) => marks.size == cards.size
      and every at, mark in marks { mark.id == cards[at].id and mark.act == :opened(id) }
    :held => marks.size == 1 and marks[0].id == id and marks[0].act == :held
    :duplicate => marks.size == 1 and marks[0].id == id and marks[0].act == :thrown_away
    :passed_on => marks.is_empty()
  }
}
