// What's under the pointer.
import shading { Vec2, vec2 }
import ./world { World }

pub type Target = bag(Int) | nothing

// `reach` is 1.0 for a mouse, and more for a finger.
pub fn at(world: World, place: Vec2, reach: F32) -> Target {
  if bag_near(world, place, 27 * reach) is some(bag) { return :bag(bag) }
  :nothing
}

// A bag is taken by its sack or by its carrier, which is just above.
fn bag_near(world: World, place: Vec2, radius: F32) -> Int? {
  flying = world.post.bags.filter(bag => bag.progress > 0)
  nearest(flying, bag => (world.place_of(bag) - vec2(0, 10) - place).length(), radius)?.number
}

fn nearest<T: Copy>(items: [T], distance: fn(T) -> F32, radius: F32) -> T? {
  var found: T? = none, least = radius
  for item in items {
    if distance(item) < least { (found, least) = (item, distance(item)) }
  }

  found
}
