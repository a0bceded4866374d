// The postal game, which is four in a row. Its discs fall, so a reply that was played before the
// move under it would hang in the air.
import random { Rng }
import ./clubs { Club, club_count }

pub const columns = 6
pub const rows = 5
const line_length = 4

// Clubs 0 and 1 play each other at the first table, and so on. Every club follows every table.
pub const table_count = club_count / 2

pub fn table_of(club: Club) -> Int { club / 2 }

pub fn opponent(club: Club) -> Club {
  if club % 2 == 0 { club + 1 } else { club - 1 }
}

// Rows are counted from the bottom.
pub data Cell { column: Int, row: Int } where 0 <= column < columns and 0 <= row < rows

// A table plays game after game, and `round` says which of them the move is in.
pub data Move { player: Club, round: Int, cell: Cell }

// `moves` has this round's moves in order, and `line` has the winning discs once there are any.
pub type Board {
  pub readonly table: Int,
  pub readonly round: Int = 0,
  pub readonly moves: List<Move> = [],
  pub readonly line: List<Cell> = [],
}

pub fn Board.new(table: Int) -> Board { Board { table } }

pub fn Board.is_over(self) -> Bool { not @line.is_empty() or @moves.size == columns * rows }

// The players take turns to begin a round.
pub fn Board.next_player(self) -> Club {
  turn = if @is_over() { @round + 1 } else { @round + @moves.size }
  @table * 2 + turn % 2
}

// The cells where a disc would come to rest.
fn Board.openings(self) -> List<Cell> {
  var cells = List<Cell>()
  for column in 0..columns {
    row = @moves.count(move => move.cell.column == column)
    if row < rows { cells.push(Cell { column, row }) }
  }

  cells
}

// The board that the next move is played on, which is a fresh one if this round is over.
fn Board.in_play(self) -> Board {
  if @is_over() { Board { table: @table, round: @round + 1 } } else { self }
}

pub fn Board.allows(self, move: Move) -> Bool {
  board = @in_play()
  move.player == board.next_player()
    and move.round == board.round
    and board.openings().has(move.cell)
}

// A move that's out of turn or in the air could only come from a card that was opened too soon.
pub fn Board.play(edit self, move: Move) {
  require @allows(move)

  self = @in_play()
  @line = @line_through(move.cell, move.player)
  @moves.push(move)
}

// The line that the player would win with by taking this cell, which is empty if there's none.
fn Board.line_through(self, cell: Cell, player: Club) -> List<Cell> {
  for (across, up) in [(1, 0), (0, 1), (1, 1), (1, -1)] {
    line = [cell] + @run_from(cell, across, up, player) + @run_from(cell, -across, -up, player)
    if line.size >= line_length { return line }
  }

  []
}

// The player's unbroken run of discs beyond a cell, in one direction.
fn Board.run_from(self, cell: Cell, across: Int, up: Int, player: Club) -> List<Cell> {
  var run = List<Cell>()
  for steps in 1..line_length {
    (column, row) = (cell.column + across * steps, cell.row + up * steps)
    found = @moves.first_where(move => move.cell.column == column and move.cell.row == row)
    if found is some(move) and move.player == player { run.push(move.cell) } else { break }
  }

  run
}

// A club player takes a win, usually spots a threat, and otherwise likes the middle.
pub fn Board.choose_move(self, edit rng: Rng) -> Move {
  board = @in_play()
  (player, cells) = (board.next_player(), board.openings())
  win = cells.first_where(cell => not board.line_through(cell, player).is_empty())
  block = cells.first_where(cell => not board.line_through(cell, opponent(player)).is_empty())
  noticed = if rng.chance(0.75) { block } else { none }
  appeal = cells.map(cell => F64(1 + min(cell.column, columns - 1 - cell.column)))
  whim = cells[rng.weighted(appeal) else panic("a board that's in play has an opening")]
  Move { player, round: board.round, cell: win else (noticed else whim) }
}
