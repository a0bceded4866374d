// A club whose mailbox is handed cascades of any length, by a writer who sends only greetings.
type Reader {
  clubhouse: Clubhouse = Clubhouse(1),
  writer: Mailbox = Mailbox(0),
  now: F64 = 0,
  opened_at: List<F64> = [],
  left_at: List<F64> = [],
}

// The first card is the straggler, so it lands last.
fn Reader.land(edit self, count: Int) {
  cards = List.filled_by(count, _ => @writer.write(:greeting))
  for card in cards[1..] { @clubhouse.take_in(card, [], @now) }
  @clubhouse.take_in(cards[0], cards, @now)
  @opened_at.grow_by(count, @now)
}

fn Reader.play(edit self, frame: F32, landing: Int = 0) {
  @now += F64(frame)
  if landing > 0 { @land(landing) }
  var events = List<Event>()
  @clubhouse.step(frame, @now, edit events)
  for event in events {
    expect event.what is :opened(opening) and opening.card.id.number == @left_at.size + 1
    expect @now - @opened_at[@left_at.size] <= 3
    @left_at.push(@now)
  }

  expect @clubhouse.orbit.satellites.size == @opened_at.size - @left_at.size
}

fn Reader.finish(edit self, frame: F32) {
  while @left_at.size < @opened_at.size { @play(frame) }
}

// The frame in which each card of a lone cascade leaves, where it lands in frame 0.
fn frames_of(count: Int, frame: F32) -> List<Int> {
  var reader = Reader {}
  reader.play(frame, landing: count)
  reader.finish(frame)
  reader.left_at.map(time => (time / F64(frame)).round().to_int_clamped(0, 9999) - 1)
}

test "a lone cascade of up to twelve has a card every 0.16 seconds, rounded up to whole frames" {
  (frame, gap) = each((1.0 / 120, 20), (1.0 / 60, 10), (1.0 / 30, 5), (0.05, 4), (0.1, 2), (0.2, 1))
  count = each(1..=12)
  expect frames_of(count, F32(frame)) == List.filled_by(count, at => at * gap)
}

test "a longer one takes just as long as twelve, at any frame rate" {
  set_time_limit(2m)
  frame = F32(each(2..=100)) / 500
  twelve = frames_of(12, frame)
  for count in [13, 14, 31, 90] { expect frames_of(count, frame).last() == twelve.last() }
}

test "its cards are spread evenly, so that it runs round the orbit" {
  count = each(13, 31, 90)
  for at, frame in frames_of(count, 1.0 / 60) { expect (frame - at * 110 / (count - 1)).abs() <= 1 }
}

test "a card that lands as a long cascade ends waits one beat after it, and no longer" {
  var reader = Reader {}
  reader.play(1.0 / 60, landing: 30)
  while reader.left_at.size < 22 { reader.play(1.0 / 60) }
  reader.play(1.0 / 60, landing: 1)
  reader.finish(1.0 / 60)
  expect reader.left_at[29] - reader.left_at[0] > 1.8
  expect (reader.left_at[30] - reader.left_at[29] - 1.0 / 6).abs() < 0.001
}

// Some cards land, and then there are a few frames of one length.
data Spell { landing: u8, frames: u8, milliseconds: u8 }
type Spells = List<Spell> where it.size <= 30

test "whatever lands and however the frames vary, each card leaves in turn within three seconds" (
  spells: Spells,
) {
  set_time_limit(2m)
  var reader = Reader {}
  for spell in spells {
    frame = F32(spell.milliseconds % 201) / 1000
    reader.play(frame, landing: spell.landing % 100)
    for _ in 0..spell.frames % 30 { reader.play(frame) }
  }

  reader.finish(0.15)
}
