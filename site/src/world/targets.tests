import ./chart { Chart }
import ./hand { Pointer }

// A phone held upright, a tablet, a laptop, and a phone on its side.
const aspects: [F32; 4] = [0.46, 0.75, 1.6, 2.05]

// These are the middle and the corners of a mailbox, as it's drawn.
const on_a_mailbox = [vec2(0, 0), vec2(-10, -20), vec2(10, -20), vec2(-10, 20), vec2(10, 20)]

fn is_by_a_bag(world: World, place: Vec2) -> Bool {
  world.post.bags.any(bag => (world.place_of(bag) - vec2(0, 10) - place).length() < 13)
}

fn is_by_a_club(world: World, place: Vec2) -> Bool {
  all_clubs.any(club => (world.chart.mailbox(club) - place).length() < 40)
}

test "in any window, a press that's right on something takes it, and not a bag that's passing" {
  set_time_limit(8m)
  (aspect, reach) = (each(aspects), each(Pointer.all).reach)
  var world = World.under_way()
  world.resize(Chart(aspect))
  for _ in 0..300 {
    _ = world.step(0.2)
    for club in all_clubs {
      for offset in on_a_mailbox {
        place = world.chart.mailbox(club) + offset
        if card_near(world, place) is not none or is_on_cloud(world, place) { continue }
        expect at(world, place, reach) == :club(club)
      }
    }

    for route in world.network.routes {
      buoy = world.chart.arc(route).at(0.5)
      expect is_by_a_bag(world, buoy) or at(world, buoy, reach) == :route(route.ends)
    }

    for bag in world.post.bags {
      sack = world.place_of(bag)
      if 0.1 < bag.progress < 0.9 and not is_by_a_club(world, sack) {
        expect at(world, sack, reach) is :bag(_)
      }
    }
  }
}
