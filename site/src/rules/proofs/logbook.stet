// The lemmas behind the logbook's claims.
part of logbook

proof fn writing_extends_line(
  history: [Mark],
  mark: Mark,
  card: Card,
  club: Club,
  post: Post,
  before: Post,
) {
  require was_written(card, post, before) and is_line_of(history, club, before.mailboxes[club])
  require mark.club == card.id.writer and mark.id == card.id and mark.act == :wrote
  claim is_line_of(history + [mark], club, post.mailboxes[club])

  prove identical(
    entries_in(history + [mark], club),
    entries_in(history, club) + entries_in([mark], club),
  )
}

proof fn landing_extends_line(
  history: [Mark],
  made: [Mark],
  line: Club,
  club: Club,
  id: CardId,
  outcome: Outcome,
  post: Post,
  before: Post,
) {
  require has_landed(club, id, outcome, post, before) and tell_of(made, club, id, outcome)
  require is_line_of(history, line, before.mailboxes[line])
  claim is_line_of(history + made, line, post.mailboxes[line])

  landing_adds(made, line, club, id, outcome)
  prove identical(
    entries_in(history + made, line),
    entries_in(history, line) + entries_in(made, line),
  )
  prove every other: CardId {
    holdings_in(history + made, line, other)
      == holdings_in(history, line, other) + holdings_in(made, line, other)
  }
}

proof fn landing_adds(made: [Mark], line: Club, club: Club, id: CardId, outcome: Outcome) {
  require tell_of(made, club, id, outcome)
  claim if line == club {
    identical(entries_in(made, line), opened_by(outcome).map(card => card.id))
  } else {
    entries_in(made, line).is_empty()
  }

  claim every other: CardId {
    holdings_in(made, line, other)
      == if line == club and other == id and outcome is :held { 1 } else { 0 }
  }
}

proof fn forgetting_a_card(history: [Mark], cards: [Card], kept: [Card], id: CardId) {
  require identical(kept, cards.filter(card => card.id != id))
  claim identical(
    history.filter(mark => includes(cards, mark.id)).filter(mark => mark.id != id),
    history.filter(mark => includes(kept, mark.id)),
  )

  if history.last() is some(last) {
    prove includes(kept, last.id) == (includes(cards, last.id) and last.id != id)
    forgetting_a_card(history[..history.size - 1], cards, kept, id)
  }
}
