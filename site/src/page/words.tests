import ../rules/game { Cell, Move }
import ../rules/mailbox { Mailbox }

fn id(writer: Int, number: Int) -> CardId { CardId { writer, number } }

test "a held card says what it's waiting for" {
  expect status(:held([id(5, 2)])) == "Held, waiting for Frost 2."
  expect status(:held([id(0, 9), id(2, 14)])) == "Held, waiting for Amber 9 and Coral 14."
  expect status(:held([id(1, 3), id(1, 4), id(3, 1)])) == "Held, waiting for Beryl 3 and 2 more."
  expect status(:on_its_way(7)) == "On its way. 7 cards are waiting for it."
}

test "columns are counted from 1, and a cheer names the winner" {
  var writer = Mailbox(2)
  move = Move { player: 2, round: 0, cell: Cell { column: 0, row: 3 } }
  expect message(writer.write(:move(move))) == "Our disc goes in column 1."
  expect message(writer.write(:cheer(4))) == "Well played, Erica!"
}
