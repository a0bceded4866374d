// The bags that a learner is holding up, in hand or with a pin.
import shading { Vec2, exp }

// Bags are known by their numbers. `lifts` says how far each has been dragged from its route.
pub type Holds {
  pub readonly in_hand: Int? = none,
  pub readonly pinned: Set<Int> = Set(),
  lifts: Map<Int, Vec2> = Map(),
}

pub fn Holds.new() -> Holds { Holds {} }

pub fn Holds.stops(self, bag: Int) -> Bool { @in_hand == bag or @pinned.has(bag) }

pub fn Holds.stopped(self) -> Set<Int> {
  claim every bag: Int { result.has(bag) == @stops(bag) }

  var bags = copy @pinned
  if @in_hand is some(bag) { bags.add(bag) }
  bags
}

pub fn Holds.lift_of(self, bag: Int) -> Vec2 { @lifts.get(bag) else Vec2.zero() }

pub fn Holds.pick_up(edit self, bag: Int) { @in_hand = bag }

pub fn Holds.drag_by(edit self, distance: Vec2) {
  bag = @in_hand else return
  @lifts.get_or_insert(bag, Vec2.zero()) += distance
}

pub fn Holds.pin(edit self, bag: Int) { @pinned.add(bag) }

pub fn Holds.toggle_pin(edit self, bag: Int) {
  if @pinned.has(bag) { @pinned.swap_remove(bag) } else { @pinned.add(bag) }
}

pub fn Holds.unpin_all(edit self) { @pinned = Set() }

// A tap pins a loose bag. Otherwise the bag goes on its way, even if it was pinned.
pub fn Holds.put_down(edit self, was_tap: Bool) {
  bag = @in_hand.take() else return
  if was_tap { @toggle_pin(bag) } else { @pinned.swap_remove(bag) }
}

// Unlike `put_down`, this leaves every pin as it is.
pub fn Holds.empty_hand(edit self) { @in_hand = none }

// The bag has been delivered, so there's nothing left to hold.
pub fn Holds.forget(edit self, bag: Int) {
  if @in_hand == bag { @in_hand = none }
  @pinned.swap_remove(bag)
}

// A bag that has been let go springs back to its route.
pub fn Holds.step(edit self, seconds: F32) {
  in_hand = @in_hand
  for bag, edit lift in @lifts {
    if in_hand != bag { lift = lift * exp(seconds * -7) }
  }

  @lifts.retain((bag, lift) => in_hand == bag or lift.length() > 0.1)
}
