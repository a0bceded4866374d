test "by itself it follows a held card until it opens, and then finds another" {
  var world = World.under_way(), spotlight = Spotlight(world)
  first = copy (spotlight.subject else panic("some cards are held"))
  expect first.status(world) is :held(missing) and not missing.is_empty()

  var seconds_open = 0.0
  while spotlight.subject?.card.id == first.card.id and spotlight.subject?.reader == first.reader {
    expect world.time < 200
    _ = world.step(0.1)
    spotlight.step(world, 0.1)
    if first.status(world) == :opened { seconds_open += 0.1 }
  }

  expect seconds_open > 2 and first.place(world) is none
  expect spotlight.subject?.status(world) is some(:held(_))
}

test "a bag that's pointed at is followed, and it counts the cards that wait for it" {
  var world = World.under_way(), spotlight = Spotlight(world)
  bag = world.post.bags.first_where(one => one.addressees == [one.to])
    else panic("some bags are on their last leg")
  world.holds.pick_up(bag.number)
  spotlight.point_at(world, :bag(bag.number))
  for _ in 0..200 {
    _ = world.step(0.1)
    spotlight.step(world, 0.1)
  }

  subject = spotlight.subject else panic("it was pointed at")
  waiting = world.post.mailboxes[bag.to].held.count(
    card => card.counts[bag.card.id.writer] >= bag.card.id.number
  )
  expect waiting > 5 and subject.status(world) == :on_its_way(waiting)
  expect subject.card.id == bag.card.id and subject.place(world) == world.place_of(bag)
}
