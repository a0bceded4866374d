// What H and D do to the bag that's framed. Both are refused if the frame isn't on a bag.
import ./hand { Delivery, Hand, Refusal }
import ./spotlight { Spotlight }
import ./world { World }

pub fn toggle_pin(edit world: World, spotlight: Spotlight) {
  bag = spotlight.bag(world) else fail Refusal.no_bag
  world.holds.toggle_pin(bag.number)
}

// It goes to the club that the postcard is addressed to.
pub fn deliver(edit world: World, edit hand: Hand, spotlight: Spotlight) {
  club = spotlight.subject?.reader else fail Refusal.no_bag
  bag = spotlight.bag(world) else fail Refusal.no_bag
  hand.deliver(edit world, Delivery { bag, club })
}
