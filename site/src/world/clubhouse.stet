// Life at one club. The mailbox decides what may be opened, and the members then read those cards
// one by one, play the moves on their own boards, and think about what to write.
import random { Rng }
import ../rules/card { Card, CardId, Message, includes }
import ../rules/clubs { Club }
import ../rules/game { Board, Move, table_count, table_of }
import ../rules/mailbox { Mailbox }
import ./events { Event, Opening }
import ./orbit { Orbit, cards_of }

const seconds_per_card: F32 = 0.16
const seconds_between_cascades: F32 = 0.8

// A finished game stays on the board for this long, to be admired.
const seconds_between_games: F32 = 4

// A club that has had nothing to write for this long sends a greeting, so the post never dries up.
const patience_seconds: F32 = 7

// `ages` says how long ago each of the board's moves was played here.
pub data Table { board: Board, ages: List<F32> = [] }

fn Table.is_being_admired(self) -> Bool {
  @board.is_over() and @ages.last() is some(age) and age < seconds_between_games
}

// `opened_at` is the world's time when the mailbox opened the card.
pub data Unread { card: Card, rank: Int, opened_at: F64 }

// The orbit has the mailbox's held cards, and also those in `unread`. `note` is a card that the
// club means to write apart from its moves. `tally` counts the held cards that the latest cascade
// has opened.
pub type Clubhouse {
  pub readonly club: Club,
  pub readonly tables: List<Table>,
  pub readonly orbit: Orbit = Orbit(),
  pub readonly unread: List<Unread> = [],
  pub readonly tally: Int = 0,
  note: Message? = none,
  reading_time: F32 = 0,
  thinking_time: F32,
  silent_time: F32 = 0,
}
  claim @tables.size == table_count

pub spec fn cards_in(unread: [Unread]) -> [Card] { unread.map(next => next.card) }

// The cards that have yet to be read are the last that the mailbox opened, in the same order. Those
// and the held ones are all in orbit, and nothing else is.
pub spec fn keeps_up_with(clubhouse: Clubhouse, mailbox: Mailbox) -> Bool {
  (unread, entries) = (cards_in(clubhouse.unread), mailbox.diary.entries)
  clubhouse.club == mailbox.club
    and unread.size <= entries.size
    and identical(unread, entries[entries.size - unread.size..])
    and every card: Card {
      cards_of(clubhouse.orbit.satellites).has(card) == (mailbox.held.has(card) or unread.has(card))
    }
}

pub fn Clubhouse.new(club: Club) -> Clubhouse {
  tables = List.filled_by(table_count, table => Table { board: Board(table) })
  Clubhouse { club, tables, thinking_time: F32(club) * 0.3 }
}

// Each card that lands goes into orbit, even if it's only there for a moment.
pub fn Clubhouse.take_in(edit self, card: Card, opened: [Card], now: F64) {
  proved require not includes(cards_of(@orbit.satellites), card.id)
  claim identical(cards_of(@orbit.satellites), cards_of(old @orbit.satellites) + [card])
  claim identical(cards_in(@unread), cards_in(old @unread) + opened) and @club == old @club

  @orbit.add(card)
  for rank, freed in opened { @unread.push(Unread { card: freed, rank, opened_at: now }) }
}

pub fn Clubhouse.greet(edit self) { (@note, @thinking_time) = (:greeting, 0) }

pub fn Clubhouse.step(edit self, seconds: F32, edit events: List<Event>) {
  claim @club == old @club

  // It reads the first of its unread cards or none, and the event tells of just that one.
  claim if @unread.size == old @unread.size {
    identical(@unread, old @unread)
      and identical(events, old events)
      and identical(cards_of(@orbit.satellites), cards_of(old @orbit.satellites))
  } else {
    old @unread.size > 0
      and identical(@unread, (old @unread)[1..])
      and events.size == old events.size + 1
      and identical(events[..old events.size], old events)
      and tells_of_opening(events[old events.size], @club, (old @unread)[0].card)
      and every card: Card {
        cards_of(@orbit.satellites).has(card)
          == (cards_of(old @orbit.satellites).has(card) and card.id != (old @unread)[0].card.id)
      }
  }

  @orbit.step(seconds, keeps_shape: not @unread.is_empty())
  for edit table in @tables {
    for edit age in table.ages { age += seconds }
  }

  @silent_time += seconds
  if @silent_time > patience_seconds and @note is none and not @is_to_move() { @note = :greeting }
  if @note is not none or @is_to_move() { @thinking_time -= seconds }
  @reading_time -= seconds
  if @reading_time < -seconds_between_cascades { @tally = 0 }
  if @reading_time <= 0 and not @unread.is_empty() {
    @read(@unread.remove(0), edit events)
    @reading_time = seconds_per_card
  }
}

spec fn tells_of_opening(event: Event, club: Club, card: Card) -> Bool {
  event.club == club and event.what is :opened(opening) and opening.card == card
}

fn Clubhouse.is_to_move(self) -> Bool { @tables[table_of(@club)].board.next_player() == @club }

fn Clubhouse.read(edit self, next: Unread, edit events: List<Event>) {
  satellite = @orbit.remove(next.card.id) else panic("an unread card is in orbit")
  if next.rank > 0 { @tally = next.rank }
  opening = Opening { card: next.card, offset: satellite.offset(), rank: next.rank }
  events.push(Event { club: @club, what: :opened(opening) })
  :move(move) = next.card.message else return
  @play(move)
  board = @tables[table_of(move.player)].board
  if board.table != table_of(@club) and not board.line.is_empty() { @note = :cheer(move.player) }
}

fn Clubhouse.play(edit self, move: Move) {
  edit table = @tables[table_of(move.player)]
  table.board.play(move)
  table.ages.truncate(table.board.moves.size - 1)
  table.ages.push(0)
}

// What the club writes now, if anything. It first reads all that its mailbox has opened, since the
// new card's counts will say that it has.
pub fn Clubhouse.compose(edit self, edit rng: Rng, edit events: List<Event>) -> Message? {
  claim result is none or @unread.is_empty()
  claim @club == old @club and identical(@unread, old @unread) and identical(@orbit, old @orbit)

  // Whoever made its last move, a finished game isn't cleared away for four seconds.
  spec table = old @tables[table_of(@club)]
  claim if table.board.is_over() and table.ages.last() is some(age) and age < 4 {
    identical(@tables, old @tables)
  }

  if @thinking_time > 0 or not @unread.is_empty() { return none }
  may_move = @is_to_move() and not @tables[table_of(@club)].is_being_admired()
  if @note is none and not may_move { return none }
  (@thinking_time, @silent_time) = (0.4 + F32(rng.float()) * 0.8, F32(rng.float()) * -2)
  if @note.take() is some(note) { return note }

  move = @tables[table_of(@club)].board.choose_move(edit rng)
  @play(move)
  if not @tables[table_of(@club)].board.line.is_empty() {
    events.push(Event { club: @club, what: :won })
  }

  :move(move)
}

pub proof fn only_arrivals_orbit(clubhouse: Clubhouse, mailbox: Mailbox, id: CardId) {
  require keeps_up_with(clubhouse, mailbox)
  claim if includes(cards_of(clubhouse.orbit.satellites), id) { mailbox.has_received(id) }
}
