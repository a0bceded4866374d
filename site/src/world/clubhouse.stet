// Life at one club. The mailbox decides what may be opened, and the members then read those cards
// one by one, play the moves on their own boards, and think about what to write.
import random { Rng }
import ../rules/card { Card, Message }
import ../rules/clubs { Club }
import ../rules/game { Board, Move, table_count, table_of }
import ./events { Event, Opening }
import ./orbit { Orbit }

const seconds_per_card: F32 = 0.16
const seconds_between_cascades: F32 = 0.8

// A finished game stays on the board for this much longer, to be admired.
const seconds_between_games: F32 = 4

// A club that has had nothing to write for this long sends a greeting, so the post never dries up.
const patience_seconds: F32 = 7

// `ages` says how long ago each of the board's moves was played here.
pub data Table { board: Board, ages: List<F32> = [] }

pub data Unread { card: Card, rank: Int }

// The orbit has the mailbox's held cards, and also those in `unread`. `note` is a card that the
// club means to write apart from its moves. `tally` counts the held cards that the latest cascade
// has opened.
pub type Clubhouse {
  pub readonly club: Club,
  pub readonly tables: List<Table>,
  pub readonly orbit: Orbit = Orbit(),
  pub readonly unread: List<Unread> = [],
  pub readonly tally: Int = 0,
  note: Message? = none,
  reading_time: F32 = 0,
  thinking_time: F32,
  silent_time: F32 = 0,
}

pub fn Clubhouse.new(club: Club) -> Clubhouse {
  tables = List.filled_by(table_count, table => Table { board: Board(table) })
  Clubhouse { club, tables, thinking_time: F32(club) * 0.3 }
}

// Each card that lands goes into orbit, even if it's only there for a moment.
pub fn Clubhouse.take_in(edit self, card: Card, opened: [Card]) {
  @orbit.add(card)
  for rank, freed in opened { @unread.push(Unread { card: freed, rank }) }
}

pub fn Clubhouse.greet(edit self) { (@note, @thinking_time) = (:greeting, 0) }

pub fn Clubhouse.step(edit self, seconds: F32, edit events: List<Event>) {
  @orbit.step(seconds, keeps_shape: not @unread.is_empty())
  for edit table in @tables {
    for edit age in table.ages { age += seconds }
  }

  @silent_time += seconds
  if @silent_time > patience_seconds and @note is none and not @is_to_move() { @note = :greeting }
  if @note is not none or @is_to_move() { @thinking_time -= seconds }
  @reading_time -= seconds
  if @reading_time < -seconds_between_cascades { @tally = 0 }
  if @reading_time <= 0 and not @unread.is_empty() {
    @read(@unread.remove(0), edit events)
    @reading_time = seconds_per_card
  }
}

fn Clubhouse.is_to_move(self) -> Bool { @tables[table_of(@club)].board.next_player() == @club }

fn Clubhouse.read(edit self, next: Unread, edit events: List<Event>) {
  satellite = @orbit.remove(next.card.id) else panic("an unread card is in orbit")
  if next.rank > 0 { @tally = next.rank }
  opening = Opening { card: next.card, offset: satellite.offset(), rank: next.rank }
  events.push(Event { club: @club, what: :opened(opening) })
  :move(move) = next.card.message else return
  @play(move)
  board = @tables[table_of(move.player)].board
  if board.table == table_of(@club) {
    if board.is_over() { @thinking_time += seconds_between_games }
  } else if not board.line.is_empty() {
    @note = :cheer(move.player)
  }
}

fn Clubhouse.play(edit self, move: Move) {
  edit table = @tables[table_of(move.player)]
  table.board.play(move)
  table.ages.truncate(table.board.moves.size - 1)
  table.ages.push(0)
}

// What the club writes now, if anything. It first reads all that its mailbox has opened, since the
// new card's counts will say that it has.
pub fn Clubhouse.compose(edit self, edit rng: Rng, edit events: List<Event>) -> Message? {
  if @thinking_time > 0 or not @unread.is_empty() { return none }
  if @note is none and not @is_to_move() { return none }
  (@thinking_time, @silent_time) = (0.4 + F32(rng.float()) * 0.8, F32(rng.float()) * -2)
  if @note.take() is some(note) { return note }

  move = @tables[table_of(@club)].board.choose_move(edit rng)
  @play(move)
  if not @tables[table_of(@club)].board.line.is_empty() {
    events.push(Event { club: @club, what: :won })
  }

  :move(move)
}
