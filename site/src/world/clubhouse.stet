// Life at one club. The mailbox decides what may be opened, and the members then read those cards
// one by one, play the moves on their own boards, and think about what to write.
import random { Rng }
import ../rules/card { Card, CardId, Message, includes }
import ../rules/clubs { Club }
import ../rules/game { Board, Move, table_count, table_of }
import ../rules/mailbox { Mailbox }
import ../rules/post { Outcome, opened_by }
import ./events { Event, Opening }
import ./orbit { Orbit, cards_of }

// Cards are read one to a beat, and a beat ends with a frame. More than twelve cards share the
// beats that twelve would have, so at any frame rate they take just as long.
const seconds_per_beat: F32 = 0.16
const most_beats = 11

// On a slow screen the beats can drag. A card that has waited this long is read at once, since the
// next frame may take 0.2 seconds and no card may wait for more than three.
const overdue_seconds = 2.79

const seconds_between_cascades: F32 = 0.8

// A finished game stays on the board for this long, to be admired.
const seconds_between_games: F32 = 4

// A club that has had nothing to write for this long sends a greeting, so the post never dries up.
const patience_seconds: F32 = 7

// `ages` says how long ago each of the board's moves was played here.
pub data Table { board: Board, ages: List<F32> = [] }

fn Table.is_being_admired(self) -> Bool {
  @board.is_over() and @ages.last() is some(age) and age < seconds_between_games
}

// `opened_at` is the world's time when the mailbox opened the card. `turn` is when it's to be read,
// in beats after the end of this one.
pub data Unread { card: Card, rank: Int, opened_at: F64, turn: F32 = F32(most_beats) }

fn Unread.is_in_time(self, now: F64) -> Bool { now - @opened_at < overdue_seconds }

// The orbit has the mailbox's held cards, and also those in `unread`. `note` is a card that the
// club means to write apart from its moves. `tally` counts the held cards that the latest cascade
// has opened, and `reading_time` is what's left of the beat.
pub type Clubhouse {
  pub readonly club: Club,
  pub readonly tables: List<Table>,
  pub readonly orbit: Orbit = Orbit(),
  pub readonly unread: List<Unread> = [],
  pub readonly tally: Int = 0,
  note: Message? = none,
  reading_time: F32 = 0,
  thinking_time: F32,
  silent_time: F32 = 0,
}
  claim @tables.size == table_count

pub spec fn cards_in(unread: [Unread]) -> [Card] { unread.map(next => next.card) }

// The cards that have yet to be read are the last that the mailbox opened, in the same order. Those
// and the held ones are all in orbit, and nothing else is.
pub spec fn keeps_up_with(clubhouse: Clubhouse, mailbox: Mailbox) -> Bool {
  (unread, entries) = (cards_in(clubhouse.unread), mailbox.diary.entries)
  clubhouse.club == mailbox.club
    and unread.size <= entries.size
    and identical(unread, entries[entries.size - unread.size..])
    and every card: Card {
      cards_of(clubhouse.orbit.satellites).has(card) == (mailbox.held.has(card) or unread.has(card))
    }
}

pub fn Clubhouse.new(club: Club) -> Clubhouse {
  tables = List.filled_by(table_count, table => Table { board: Board(table) })
  Clubhouse { club, tables, thinking_time: F32(club) * 0.3 }
}

// Shows what the mailbox did with a card that has just landed.
pub fn Clubhouse.show_landing(
  edit self,
  card: Card,
  outcome: Outcome,
  now: F64,
  edit events: List<Event>,
) {
  spec is_new = outcome is :opened(_) | :held
  proved require if outcome is :opened(_) | :held {
    not includes(cards_of(@orbit.satellites), card.id)
  }

  claim @club == old @club
  claim identical(cards_in(@unread), cards_in(old @unread) + opened_by(outcome))
  claim if is_new {
    identical(cards_of(@orbit.satellites), cards_of(old @orbit.satellites) + [card])
  } else {
    identical(self, old self)
  }

  match outcome {
    :opened(cards) => {
      @take_in(card, cards, now)
      if cards.size > 1 {
        events.push(Event { club: @club, what: :straggler(card, cards.size - 1) })
      }
    }
    :held => {
      @take_in(card, [], now)
      events.push(Event { club: @club, what: :held(card) })
    }
    :duplicate => events.push(Event { club: @club, what: :duplicate(card) })
    :passed_on => return
  }
}

// Each card that lands goes into orbit, even if it's only there for a moment.
fn Clubhouse.take_in(edit self, card: Card, opened: [Card], now: F64) {
  proved require not includes(cards_of(@orbit.satellites), card.id)
  claim identical(cards_of(@orbit.satellites), cards_of(old @orbit.satellites) + [card])
  claim identical(cards_in(@unread), cards_in(old @unread) + opened) and @club == old @club

  // The cards that have just been opened are timed from now, and the others keep their times.
  claim every at, next in @unread {
    identical(next.opened_at, if at < old @unread.size { (old @unread)[at].opened_at } else { now })
  }

  @orbit.add(card)
  for rank, freed in opened { @unread.push(Unread { card: freed, rank, opened_at: now }) }
  share_out_turns(edit @unread)
}

// A card that already has a turn is never put back.
fn share_out_turns(edit unread: List<Unread>) {
  gaps = max(unread.size - 1, most_beats)
  var previous: F32 = -1
  for at, edit next in unread {
    next.turn = min(next.turn, min(previous + 1, F32(at * most_beats) / F32(gaps)))
    previous = next.turn
  }
}

pub fn Clubhouse.greet(edit self) { (@note, @thinking_time) = (:greeting, 0) }

// `now` is the world's time at the end of the step.
pub fn Clubhouse.step(edit self, seconds: F32, now: F64, edit events: List<Event>) {
  claim @club == old @club
  claim every next in @unread { now - next.opened_at < 2.8 }

  // It reads the first few of its unread cards, and the events tell of just those, in order.
  claim has_read_on(self, events, old self, old events)

  @orbit.step(seconds, keeps_shape: not @unread.is_empty())
  for edit table in @tables {
    for edit age in table.ages { age += seconds }
  }

  @silent_time += seconds
  if @silent_time > patience_seconds and @note is none and not @is_to_move() { @note = :greeting }
  if @note is not none or @is_to_move() { @thinking_time -= seconds }
  @reading_time -= seconds
  if @reading_time < -seconds_between_cascades { @tally = 0 }
  if @reading_time <= 0 and not @unread.is_empty() {
    for edit next in @unread { next.turn -= 1 }
    @reading_time = seconds_per_beat
  }

  while @unread.any(next => @is_due(next, now)) {
    invariant @club == old @club and has_read_on(self, events, old self, old events)

    @read(@unread.remove(0), edit events)
  }
}

fn Clubhouse.is_due(self, next: Unread, now: F64) -> Bool {
  next.turn * seconds_per_beat + @reading_time <= 0 or not next.is_in_time(now)
}

spec fn has_read_on(later: Clubhouse, events: [Event], earlier: Clubhouse, told: [Event]) -> Bool {
  (waiting, count) = (cards_in(earlier.unread), earlier.unread.size - later.unread.size)
  count >= 0
    and identical(cards_in(later.unread), waiting[count..])
    and (every at, next in later.unread {
      identical(next.opened_at, earlier.unread[count + at].opened_at)
    })
    and events.size == told.size + count
    and identical(events[..told.size], told)
    and (every at in 0..count {
      tells_of_opening(events[told.size + at], later.club, waiting[at])
    })
    and every card: Card {
      cards_of(later.orbit.satellites).has(card)
        == (cards_of(earlier.orbit.satellites).has(card)
          and not includes(waiting[..count], card.id))
    }
}

spec fn tells_of_opening(event: Event, club: Club, card: Card) -> Bool {
  event.club == club and event.what is :opened(opening) and opening.card == card
}

fn Clubhouse.is_to_move(self) -> Bool { @tables[table_of(@club)].board.next_player() == @club }

fn Clubhouse.read(edit self, next: Unread, edit events: List<Event>) {
  satellite = @orbit.remove(next.card.id) else panic("an unread card is in orbit")
  if next.rank > 0 { @tally = next.rank }
  opening = Opening { card: next.card, offset: satellite.offset(), rank: next.rank }
  events.push(Event { club: @club, what: :opened(opening) })
  :move(move) = next.card.message else return
  @play(move)
  board = @tables[table_of(move.player)].board
  if board.table != table_of(@club) and not board.line.is_empty() { @note = :cheer(move.player) }
}

fn Clubhouse.play(edit self, move: Move) {
  edit table = @tables[table_of(move.player)]
  table.board.play(move)
  table.ages.truncate(table.board.moves.size - 1)
  table.ages.push(0)
}

// What the club writes now, if anything. It first reads all that its mailbox has opened, since the
// new card's counts will say that it has.
pub fn Clubhouse.compose(edit self, edit rng: Rng, edit events: List<Event>) -> Message? {
  claim result is none or @unread.is_empty()
  claim @club == old @club and identical(@unread, old @unread) and identical(@orbit, old @orbit)

  // Whoever made its last move, a finished game isn't cleared away for four seconds.
  spec table = old @tables[table_of(@club)]
  claim if table.board.is_over() and table.ages.last() is some(age) and age < 4 {
    identical(@tables, old @tables)
  }

  if @thinking_time > 0 or not @unread.is_empty() { return none }
  may_move = @is_to_move() and not @tables[table_of(@club)].is_being_admired()
  if @note is none and not may_move { return none }
  (@thinking_time, @silent_time) = (0.4 + F32(rng.float()) * 0.8, F32(rng.float()) * -2)
  if @note.take() is some(note) { return note }

  move = @tables[table_of(@club)].board.choose_move(edit rng)
  @play(move)
  if not @tables[table_of(@club)].board.line.is_empty() {
    events.push(Event { club: @club, what: :won })
  }

  :move(move)
}

pub proof fn only_arrivals_orbit(clubhouse: Clubhouse, mailbox: Mailbox, id: CardId) {
  require keeps_up_with(clubhouse, mailbox)
  claim if includes(cards_of(clubhouse.orbit.satellites), id) { mailbox.has_received(id) }
}
