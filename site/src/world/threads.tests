import ../rules/clubs { all_clubs }
import ../rules/mailbox { Mailbox }
import ../rules/routes { Pair }

test "every held card has a thread, and each leads to a card that it follows and that hasn't come" {
  var world = World(3), total = 0
  for _ in 0..900 {
    _ = world.step(0.1)
    for club in all_clubs {
      (mailbox, threads) = (world.post.mailboxes[club], at_club(world, club))
      expect mailbox.held.all(card => threads.any(thread => thread.held == card.id))
      for thread in threads {
        card = mailbox.held.first_where(held => held.id == thread.held) else panic("it isn't held")
        (writer, number) = (thread.missing.writer, thread.missing.number)
        expect mailbox.diary.counts[writer] < number <= card.counts[writer]
        expect not mailbox.held.any(held => held.id == thread.missing)
        expect world.post.bags.any(
          bag => bag.card.id == thread.missing and world.place_of(bag) == thread.arc.to
        )
        expect (thread.arc.from - world.chart.mailbox(club)).length() < 130
        total += 1
      }
    }
  }

  expect total > 1000
}

// The cards that came before this one and haven't got to the mailbox, worked out from the counts.
fn missing_for(card: Card, mailbox: Mailbox) -> List<CardId> {
  var missing = List<CardId>()
  for writer in all_clubs {
    for number in mailbox.diary.counts[writer] + 1..=card.counts[writer] {
      id = CardId { writer, number }
      if not mailbox.held.any(held => held.id == id) { missing.push(id) }
    }
  }

  missing
}

// Each held card has one thread for each bag that's bringing it a missing card, and no others.
pub fn expect_exact_threads(world: World, club: Club) {
  (mailbox, threads) = (world.post.mailboxes[club], at_club(world, club))
  var total = 0
  for card in mailbox.held {
    satellite = world.clubhouses[club].orbit.satellites.first_where(one => one.card.id == card.id)
      else panic("a held card is in orbit")
    for id in missing_for(card, mailbox) {
      bags = world.post.bags.filter(bag => bag.card.id == id and bag.addressees.has(club))
      tied = threads.filter(thread => thread.held == card.id and thread.missing == id)
      expect not bags.is_empty()
      expect tied.map(thread => thread.arc.to) == bags.map(bag => world.place_of(bag))
      expect tied.all(thread => thread.arc.from == world.chart.mailbox(club) + satellite.offset())
      total += tied.size
    }
  }

  expect threads.size == total
}

test "a held card is tied to all of its missing cards, and to both copies of one that has a spare" {
  var world = World.under_way(), most_missing = 0, has_seen_spare = false
  for tick in 0..200 {
    if tick == 50 { world.toggle_pin() }
    if tick == 150 {
      for low in 0..4 { world.open_route(Pair { low, high: low + 2 }) }
    }

    _ = world.step(0.1)
    for mailbox in world.post.mailboxes {
      expect_exact_threads(world, mailbox.club)
      threads = at_club(world, mailbox.club)
      for card in mailbox.held {
        missing = missing_for(card, mailbox).size
        most_missing = max(most_missing, missing)
        if threads.count(thread => thread.held == card.id) > missing { has_seen_spare = true }
      }
    }
  }

  expect most_missing >= 4 and has_seen_spare
}
