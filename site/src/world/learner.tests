// A learner who does everything that the page allows, in any order. The world is checked after each
// frame and each deed, and again once the learner has let go.
import random { Rng }
import shading { Vec2, direction, vec2 }
import ../page/delays
import ../page/fitting
import ../page/layout { Layout }
import ../rules/clubs { Club, all_clubs, club_count, others }
import ../rules/routes { Pair }
import ./cascade { Stopwatch }
import ./events { Event }
import ./fates
import ./hand { Deed, Hand, Pointer, Refusal, toggle }
import ./keys
import ./reading { Reading }
import ./spotlight { Spotlight }
import ./squall
import ./threads { expect_exact_threads }
import ./world { World, expect_rules_kept, settle }

// Something to point at. `window` is any place in it.
type Aim = bag(u8) | buoy(u8) | club(Club) | card(Club, u8) | cloud | window(u8, u8)

// A frame's length is that of a slow one at double speed, a usual one, or a quick one at half
// speed.
table Frame | seconds: F32 {
  long      | 0.2
  usual     | 0.0167
  short     | 0.002
}

table Window | width: F32 | height: F32 {
  sliver     | 80         | 800
  phone      | 368        | 800
  square     | 800        | 800
  laptop     | 1280       | 800
  strip      | 1800       | 200
}

type Meddling =
  | press(Aim, Pointer)
  | move_to(Aim)
  | release
  | lose_pointer
  | tap(Aim)
  | drag(Aim, Aim)
  | drag_squall(Aim)
  | draw_line(Club, Club)
  | drop_bag(u8, Club)
  | toggle_route(Pair)
  | set_delay(Pair, u8)
  | toggle_pin
  | skip_and_pin(i8)
  | skip_and_deliver(i8)
  | push_squall(u8)
  | resize(Window)
  | watch(Frame)
  | look_back(u8)
  | look_away
  | pause

type Learner {
  world: World,
  spotlight: Spotlight,
  layout: Layout = fitting.layout_for(vec2(1920, 1200)),
  hand: Hand = Hand(),
  events: List<Event> = [],
  stopwatch: Stopwatch = Stopwatch {},
  deeds: Set<Deed> = Set(),
  refusals: Set<Refusal> = Set(),
  has_filled_a_mailbox: Bool = false,
}

fn Learner.new(seed: Int) -> Learner {
  world = World(seed)
  Learner { world, spotlight: Spotlight(world) }
}

fn Learner.place_of(self, aim: Aim) -> Vec2 {
  (world, chart) = (@world, @world.chart)
  match aim {
    :bag(pick) => {
      bag = one_of(world.post.bags, pick) else return Vec2.zero()
      world.place_of(bag) - vec2(0, 10)
    }
    :buoy(pick) => chart.arc(one_of(world.network.routes, pick) else panic("no routes")).at(0.5)
    :club(club) => chart.mailbox(club)
    :card(club, pick) => {
      satellite = one_of(world.clubhouses[club].orbit.satellites, pick)
      chart.mailbox(club) + (satellite?.offset() else Vec2.zero())
    }
    :cloud => world.squall.place(chart) - vec2(0, squall.cloud_height + 12)
    :window(x, y) => chart.from_window(vec2(F32(x), F32(y)) / 255)
  }
}

fn one_of<T: Copy>(items: [T], pick: u8) -> T? { items.get(Int(pick) % max(items.size, 1)) }

fn Learner.act(edit self, meddling: Meddling) {
  @attempt(meddling) catch refusal { @refusals.add(refusal) }
  @spotlight.point_at(@world, @hand.target(@world))

  // A delivery by hand opens cards between frames, and they're timed from then.
  @stopwatch.expect_none_late(@world, [])
}

fn Learner.attempt(edit self, meddling: Meddling) fails Refusal {
  match meddling {
    :press(aim, pointer) => @hand.press(edit @world, @place_of(aim), pointer: pointer)
    :move_to(aim) => @hand.move_to(edit @world, @place_of(aim))
    :release => if @hand.release(edit @world) is some(deed) { @deeds.add(deed) }
    :lose_pointer => @hand.cancel(edit @world)
    :tap(aim) => for part in [Meddling.press(aim, :finger), :release] { @act(part) }
    :drag(from, to) => for part in [
      Meddling.press(from, :mouse),
      :move_to(to),
      :watch(:usual),
      :release,
    ] {
      @act(part)
    }
    :drag_squall(to) => @act(:drag(:cloud, to))
    :draw_line(from, to) => @act(:drag(:club(from), :club(to)))
    :drop_bag(pick, club) => @act(:drag(:bag(pick), :club(club)))
    :toggle_route(ends) => @deeds.add(toggle(edit @world, ends))
    :set_delay(ends, seconds) => delays.set(edit @world, ends, F32(2 + seconds % 23), @layout)
    :toggle_pin => @world.toggle_pin()
    :skip_and_pin(steps) => {
      @spotlight.skip(@world, steps)
      keys.toggle_pin(edit @world, @spotlight)
    }
    :skip_and_deliver(steps) => {
      @spotlight.skip(@world, steps)
      keys.deliver(edit @world, edit @hand, @spotlight)
    }
    :push_squall(angle) => @world.squall.push(direction(F32(angle)), @world.chart)
    :resize(window) => {
      @layout = fitting.layout_for(vec2(window.width, window.height))
      @world.resize(@layout.chart)
    }
    :watch(frame) => for _ in 0..5 { @play(frame.seconds) }
    :look_back(pick) => @look_back(pick)
    :look_away => for _ in 0..100 { @play(0.2) }
    :pause => @hand.step(edit @world, 0.5)
  }
}

// Opens the logbook, reads the first card's fates, and compares it with another.
fn Learner.look_back(edit self, pick: u8) {
  pinned = copy @world.holds.pinned
  @hand.withdraw(edit @world)
  expect @world.holds.in_hand is none and @world.holds.pinned == pinned

  var reading = Reading.begin(@world.logbook, @spotlight.subject?.card.id) else return
  for club in others(reading.chosen.id.writer) {
    fate = fates.at_club(@world, reading.chosen, club)
    expect (fate is :opened_as_it_landed | :freed(_, _))
      == @world.post.mailboxes[club].diary.has(reading.chosen.id)
  }

  reading.toggle_compare()
  reading.choose(@world.logbook, (one_of(@world.logbook.cards, pick) else panic("it has some")).id)
  if reading.verdict(@world.logbook) is not none { @deeds.add(:compared_cards) }
}

// One frame, in which each bag moves on unless it's held up. None stays at the end of its leg, and
// no opened card stays in orbit for long.
fn Learner.play(edit self, seconds: F32) {
  before = Map.of(@world.post.bags, bag => (bag.number, bag.progress))
  gripped = if @hand.grip?.target is some(:bag(number)) { some(number) } else { none }
  events = @world.step(seconds)
  @stopwatch.expect_none_late(@world, events)
  @events.append(events)
  @spotlight.step(@world, seconds)
  @hand.step(edit @world, seconds)
  for bag in @world.post.bags {
    expect bag.progress < 1
    progress = before.get(bag.number) else continue
    if bag.number == gripped or @world.holds.pinned.has(bag.number) {
      expect bag.progress == progress
    } else {
      expect bag.progress > progress
    }
  }
}

fn Learner.meddle(edit self, meddling: Meddling) {
  @act(meddling)
  @act(:watch(:long))
  if @world.is_backed_up() { @has_filled_a_mailbox = true }
  for club in all_clubs { expect_exact_threads(@world, club) }
  expect @world.post.bags.all(bag => @world.place_of(bag).is_finite())
  expect @world.holds.pinned.all(number => @world.post.bags.any(bag => bag.number == number))
}

// With the pointer up and the pins out, all that has been written gets opened and the clubs write
// on. Then the writing is stopped, and the whole story is checked.
fn Learner.let_go(edit self) {
  @act(:release)
  if not @world.holds.pinned.is_empty() { @act(:toggle_pin) }
  (written, start) = (copy @world.post.ledger.counts, copy @world.time)
  while @world.post.mailboxes.any(
    mailbox => all_clubs.any(writer => mailbox.diary.counts[writer] <= written[writer])
  ) {
    expect @world.time - start < 600
    @play(0.2)
  }

  @events.append(settle(edit @world))
  expect_rules_kept(@world, @events)
}

type Meddlings = List<Meddling> where it.size <= 60

test "whatever a learner does with the pointer and the keys, the rules hold and every bag lands" (
  meddlings: Meddlings,
  seed: u8,
) {
  set_time_limit(8m)
  var learner = Learner(seed)
  for meddling in meddlings { learner.meddle(meddling) }
  learner.let_go()
}

fn any_club(edit rng: Rng) -> Club { rng.below(club_count) }

fn any_aim(edit rng: Rng) -> Aim {
  (club, x, y) = (any_club(edit rng), u8(rng.below(256)), u8(rng.below(256)))
  [Aim.bag(x), :bag(y), :buoy(x), :club(club), :card(club, x), :cloud, :window(x, y)][rng.below(7)]
}

fn any_meddling(edit rng: Rng) -> Meddling {
  (from, to, low) = (any_aim(edit rng), any_aim(edit rng), rng.below(club_count - 1))
  ends = Pair { low, high: low + 1 + rng.below(club_count - 1 - low) }
  choices: List<Meddling> = [
    :press(from, Pointer.all[rng.below(Pointer.all.size)]),
    :move_to(to),
    :release,
    :lose_pointer,
    :tap(from),
    :drag(from, to),
    :drag_squall(to),
    :draw_line(ends.high, ends.low),
    :drop_bag(u8(rng.below(256)), any_club(edit rng)),
    :toggle_route(ends),
    :set_delay(ends, u8(rng.below(23))),
    :toggle_pin,
    :skip_and_pin(i8(rng.below(30))),
    :skip_and_deliver(i8(rng.below(30))),
    :push_squall(u8(rng.below(256))),
    :resize(Window.all[rng.below(Window.all.size)]),
    :watch(Frame.all[rng.below(Frame.all.size)]),
    :look_back(u8(rng.below(256))),
    :look_away,
    :pause,
  ]

  choices[rng.below(choices.size)]
}

// Generated lists are mostly short, and it takes a long sitting to reach a full mailbox or a chart
// that's down to its last routes.
test "the same goes for a long sitting, in which every kind of deed is done and a mailbox fills" {
  set_time_limit(8m)
  seed = each(1..=4)
  var learner = Learner(seed), rng = random.new(seed)
  for _ in 0..1000 { learner.meddle(any_meddling(edit rng)) }
  learner.let_go()
  expect learner.deeds.size == Deed.all.size and learner.has_filled_a_mailbox
  expect learner.refusals.size == Refusal.all.size
  expect learner.events.any(event => event.what is :duplicate(_))
}
