// The learner's pointer, and what it does to the world.
import shading { Vec2, vec2 }
import ../rules/bag { Bag }
import ../rules/clubs { Club }
import ../rules/routes { Pair }
import ./chart { Arc }
import ./targets { Target }
import ./world { World }

// A press that's shorter than this, and hardly moves, is a tap.
const tap_seconds: F32 = 0.3

// A finger is less exact than a mouse. `reach` is how much wider a bag or a route is to it, and
// `slip` is how far it may move in a tap. On a small phone, 24 of the chart's units are 11 pixels,
// and a chart that has shrunk allows as many pixels as it did.
pub table Pointer | reach: F32 | slip: F32 {
  mouse           | 1          | 8
  finger          | 1.6        | 24
}

// `pull` is how far a route was already stretched when it was gripped. `still_on` is the club that
// the press was on, until the pointer first leaves it.
pub data Grip {
  target: Target,
  pointer: Pointer,
  from: Vec2,
  pull: Vec2?,
  still_on: Club?,
  seconds: F32 = 0,
  has_moved: Bool = false,
}

// A line that's being drawn from a club. It has `ends` once it reaches another.
pub data Sketch { arc: Arc, ends: Pair? }

// A bag, and the club that it's to be handed to.
pub data Delivery { bag: Bag, club: Club }

// What a learner has just done.
pub type Deed =
  | held_bag
  | stretched_route
  | opened_route
  | closed_route
  | greeted
  | moved_squall
  | compared_cards

// Why something that a learner tried wasn't done.
pub type Refusal = no_bag | last_route

// `at` is none while the pointer is off the chart.
pub type Hand { pub readonly at: Vec2? = none, pub readonly grip: Grip? = none }

pub fn Hand.new() -> Hand { Hand {} }

// What it's holding, or else what it's over.
pub fn Hand.target(self, world: World) -> Target {
  if @grip is some(grip) { return grip.target }
  if @at is some(at) { targets.at(world, at, Pointer.mouse.reach) } else { :nothing }
}

pub fn Hand.press(edit self, edit world: World, at: Vec2, pointer: Pointer = :mouse) {
  @cancel(edit world)
  target = targets.at(world, at, pointer.reach)
  pull = if target is :route(ends) { world.network.route(ends)?.pull } else { none }
  (@at, @grip) =
    (at, Grip { target, pointer, from: at, pull, still_on: targets.club_near(world, at) })
  if target is :bag(number) { world.holds.pick_up(number) }
}

pub fn Hand.move_to(edit self, edit world: World, at: Vec2) {
  moved = at - (@at else at)
  @at = at
  if edit @grip is some(grip) {
    if (at - grip.from).length() * world.chart.zoom > grip.pointer.slip { grip.has_moved = true }
    if targets.club_near(world, at) != grip.still_on { grip.still_on = none }
    match grip.target {
      :bag(_) => world.holds.drag_by(moved)
      :route(ends) => stretch(edit world, ends, grip.pull else Vec2.zero(), at - grip.from)
      :squall => world.squall.drag_by(moved, world.chart)
      :card(_, _) | :club(_) | :nothing => return
    }
  }
}

// A route's pull is measured along and across the route, so the drag is turned to match.
fn stretch(edit world: World, ends: Pair, pull: Vec2, dragged: Vec2) {
  along = (world.chart.mailbox(ends.high) - world.chart.mailbox(ends.low)).normalize_or_zero()
  world.stretch(ends, pull + vec2(dragged.dot(along), dragged.dot(along.perpendicular())))
}

pub fn Hand.sketch(self, world: World) -> Sketch? {
  (grip, at) = (try @grip, try @at)
  (:club(club) | :card(club, _)) = grip.target else return none
  if not grip.has_moved { return none }
  reached = targets.club_near(world, at)
  ends = if reached is some(other) { Pair.of_clubs(club, other) } else { none }
  to = if reached is some(other) and other != club { world.chart.mailbox(other) } else { at }
  Sketch { arc: Arc { from: world.chart.mailbox(club), to, bow: Vec2.zero() }, ends }
}

// What letting go would deliver. A tap that slips onto a club delivers nothing, and nor does a bag
// that has yet to leave the club where it was picked up.
pub fn Hand.delivery(self, world: World) -> Delivery? {
  claim if result is some(drop) {
    @grip is some(grip) and grip.target == :bag(drop.bag.number) and grip.still_on != drop.club
  }

  (grip, at) = (try @grip, try @at)
  :bag(number) = grip.target else return none
  club = try targets.club_near(world, at)
  if not grip.has_moved or grip.still_on == club { return none }
  Delivery { bag: try world.post.bags.first_where(bag => bag.number == number), club }
}

pub fn Hand.release(edit self, edit world: World) -> Deed? {
  // It delivers the bag that the ring was for, and without a ring it changes no mailbox.
  claim match (old self).delivery(old world) {
    some(drop) => world.post.mailboxes[drop.club].has_received(drop.bag.card.id)
    none => identical(world.post.mailboxes, old world.post.mailboxes)
  }

  // No pin changes but that of the bag in hand.
  claim every bag: Int {
    bag == old world.holds.in_hand
      or old @grip?.target == Target.bag(bag)
      or world.holds.pinned.has(bag) == (old world.holds).pinned.has(bag)
  }

  (sketch, delivery) = (@sketch(world), @delivery(world))
  grip = try @grip.take()
  match grip.target {
    :bag(_) => {
      world.holds.put_down(was_tap: grip.seconds < tap_seconds and not grip.has_moved)
      if delivery is some(drop) { @deliver(edit world, drop) }
      :held_bag
    }
    :route(_) if grip.has_moved => :stretched_route
    :club(_) | :card(_, _) if grip.has_moved => toggle(edit world, try sketch?.ends)
    :club(club) => {
      world.greet(club)
      :greeted
    }
    :squall if grip.has_moved => :moved_squall
    :card(_, _) | :route(_) | :squall | :nothing => none
  }
}

// A key can deliver the very bag that's being dragged, which leaves the hand empty.
pub fn Hand.deliver(edit self, edit world: World, delivery: Delivery) {
  if @grip?.target == Target.bag(delivery.bag.number) { @grip = none }
  world.deliver(delivery.bag.number, delivery.club)
}

// Opens the route if it's closed, and closes it if it's open.
pub fn toggle(edit world: World, ends: Pair) -> Deed {
  if not world.network.is_open(ends) {
    world.open_route(ends)
    return :opened_route
  }

  if not world.close_route(ends) { fail Refusal.last_route }
  :closed_route
}

// The pointer has gone, so whatever it had is dropped.
pub fn Hand.cancel(edit self, edit world: World) {
  world.holds.put_down(was_tap: false)
  (@at, @grip) = (none, none)
}

// The learner has turned to the logbook. A bag in hand is let go, but keeps its pin if it has one.
pub fn Hand.withdraw(edit self, edit world: World) {
  claim identical(world.post, old world.post) and identical(world.logbook, old world.logbook)
  claim world.holds.in_hand is none and identical(world.holds.pinned, old world.holds.pinned)

  world.holds.empty_hand()
  @cancel(edit world)
}

// This goes by the clock, even while the world is paused.
pub fn Hand.step(edit self, edit world: World, seconds: F32) {
  if edit @grip is some(grip) { grip.seconds += seconds }
  world.squall.is_held = @grip?.target == Target.squall
  world.holds.step(seconds)
}
