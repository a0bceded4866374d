// The board after the players have dropped discs in these columns, in turn.
fn after(drops: [Int], table: Int = 0) -> Board {
  var board = Board(table)
  for column in drops {
    cell =
      board.in_play().openings().first_where(cell => cell.column == column) else panic("it's full")
    board.play(Move { player: board.next_player(), round: board.in_play().round, cell })
  }

  board
}

fn line(board: Board) -> List<(Int, Int)> {
  board.line.map(cell => (cell.column, cell.row)).sorted()
}

test "four in a row wins, across, upward or on either slant" {
  expect line(after([0, 0, 1, 1, 3, 3, 2])) == [(0, 0), (1, 0), (2, 0), (3, 0)]
  expect line(after([5, 0, 5, 0, 5, 0, 5])) == [(5, 0), (5, 1), (5, 2), (5, 3)]
  expect line(after([0, 1, 1, 2, 2, 3, 2, 3, 3, 5, 3])) == [(0, 0), (1, 1), (2, 2), (3, 3)]
  expect line(after([3, 2, 2, 1, 1, 0, 1, 0, 0, 5, 0])) == [(0, 3), (1, 2), (2, 1), (3, 0)]
}

test "a row that has the other player's disc in it doesn't win" {
  expect not after([0, 2, 1, 1, 3, 3, 4]).is_over()
}

test "a reply isn't allowed before its move, or a disc in the air" {
  move = Move { player: 2, round: 0, cell: Cell { column: 1, row: 0 } }
  reply = Move { player: 3, round: 0, cell: Cell { column: 1, row: 1 } }
  expect Board(1).allows(move) and after([1], table: 1).allows(reply)
  expect not Board(1).allows(Move { ..reply, cell: move.cell })
  expect not Board(1).allows(Move { ..move, cell: reply.cell })
}

test "after a win, the other player begins on a fresh board" {
  board = after([5, 0, 5, 0, 5, 0, 5, 2])
  expect board.round == 1 and board.moves.map(move => move.player) == [1] and board.line.is_empty()
}

test "a player takes a win, and keeps finding legal moves from round to round" (seed: u32) {
  var rng = random.new(seed), board = after([5, 0, 5, 0, 5, 0])
  expect board.choose_move(edit rng).cell == Cell { column: 5, row: 3 }
  for _ in 0..70 { board.play(board.choose_move(edit rng)) }
  expect board.round >= 2
}
