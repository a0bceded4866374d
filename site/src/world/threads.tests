import ../rules/clubs { all_clubs }

test "every held card has a thread, and each leads to a card that it follows and that hasn't come" {
  var world = World(3), total = 0
  for _ in 0..900 {
    _ = world.step(0.1)
    for club in all_clubs {
      (mailbox, threads) = (world.post.mailboxes[club], at_club(world, club))
      expect mailbox.held.all(card => threads.any(thread => thread.held == card.id))
      for thread in threads {
        card = mailbox.held.first_where(held => held.id == thread.held) else panic("it isn't held")
        (writer, number) = (thread.missing.writer, thread.missing.number)
        expect mailbox.diary.counts[writer] < number <= card.counts[writer]
        expect not mailbox.held.any(held => held.id == thread.missing)
        expect world.post.bags.any(
          bag => bag.card.id == thread.missing and world.place_of(bag) == thread.arc.to
        )
        expect (thread.arc.from - world.chart.mailbox(club)).length() < 130
        total += 1
      }
    }
  }

  expect total > 1000
}
