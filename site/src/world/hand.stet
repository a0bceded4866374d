// The learner's pointer, and what it does to the world.
import shading { Vec2 }
import ./targets { Target }
import ./world { World }

// A press that's shorter than this, and hardly moves, is a tap.
const tap_seconds: F32 = 0.3
const tap_distance: F32 = 8

pub data Grip { target: Target, from: Vec2, seconds: F32 = 0, has_moved: Bool = false }

// `at` is none while the pointer is off the chart.
pub type Hand { pub readonly at: Vec2? = none, pub readonly grip: Grip? = none }

pub fn Hand.new() -> Hand { Hand {} }

// What it's holding, or else what it's over.
pub fn Hand.target(self, world: World) -> Target {
  if @grip is some(grip) { return grip.target }
  if @at is some(at) { targets.at(world, at, 1) } else { :nothing }
}

pub fn Hand.press(edit self, edit world: World, at: Vec2, reach: F32 = 1) {
  @cancel(edit world)
  target = targets.at(world, at, reach)
  (@at, @grip) = (at, Grip { target, from: at })
  if target is :bag(number) { world.holds.pick_up(number) }
}

pub fn Hand.move_to(edit self, edit world: World, at: Vec2) {
  moved = at - (@at else at)
  @at = at
  if edit @grip is some(grip) {
    if (at - grip.from).length() > tap_distance { grip.has_moved = true }
    if grip.target is :bag(_) { world.holds.drag_by(moved) }
  }
}

pub fn Hand.release(edit self, edit world: World) {
  grip = @grip.take() else return
  was_tap = grip.seconds < tap_seconds and not grip.has_moved
  if grip.target is :bag(_) { world.holds.put_down(was_tap) }
}

// The pointer has gone, so whatever it had is dropped.
pub fn Hand.cancel(edit self, edit world: World) {
  world.holds.put_down(was_tap: false)
  (@at, @grip) = (none, none)
}

// This goes by the clock, even while the world is paused.
pub fn Hand.step(edit self, edit world: World, seconds: F32) {
  if edit @grip is some(grip) { grip.seconds += seconds }
  world.holds.step(seconds)
}
