import ../rules/game { Cell, Move }
import ../rules/mailbox { Mailbox }

const cell = Cell { column: 4, row: 1 }

fn opened(rank: Int) -> Sparks {
  var sparks = Sparks(), writer = Mailbox(4)
  card = writer.write(:move(Move { player: 4, round: 0, cell }))
  sparks.show(
    Event { club: 1, what: :opened(Opening { card, offset: vec2(60, -10), rank }) },
    Chart(1.6),
  )
  sparks
}

test "an opened move lands on its own cell of its own game's board" {
  var sparks = opened(0)
  for _ in 0..39 { sparks.step(0.0102) }
  expect (sparks.all[0].at - Chart(1.6).cell(1, 2, cell)).length() < 2
}

test "a cascade grows brighter as it goes, and every spark dies away" {
  var sparks = opened(9)
  expect opened(0).all.size < opened(1).all.size < sparks.all.size
  for _ in 0..20 { sparks.step(0.1) }
  expect sparks.all.is_empty()
}
