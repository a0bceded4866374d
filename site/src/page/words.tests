import ../rules/clubs { others }
import ../rules/comparison { Order }
import ../rules/game { Cell, Move }
import ../rules/mailbox { Mailbox }
import ../world/world { World }

fn id(writer: Int, number: Int) -> CardId { CardId { writer, number } }

test "a held card says what it's waiting for" {
  expect status(:held([id(5, 2)], [])) == "Held, waiting for Frost 2."
  expect status(:held([id(0, 9), id(2, 14)], [])) == "Held, waiting for Amber 9 and Coral 14."
  expect status(:held([id(1, 3), id(1, 4), id(3, 1)], []))
    == "Held, waiting for Beryl 3 and 2 more."
  expect status(:on_its_way(7)) == "On its way. 7 cards are waiting for it."
}

test "with Delft 7 pinned, Delft 9 is said to wait for it, and for six that are held too" {
  var world = World.under_way()
  world.toggle_pin()
  for _ in 0..700 { _ = world.step(0.1) }
  beryl = world.post.mailboxes[1]
  card = beryl.held.first_where(one => one.id == id(3, 9)) else panic("Beryl holds it")
  expect card.counts == [9, 8, 10, 8, 10, 8] and beryl.diary.counts == [9, 12, 8, 6, 8, 7]
  expect status(statuses.at_club(world.post, card, 1))
    == "Held, waiting for Delft 7. Coral 9 and 5 more have come, but are held too."
}

// Works a held card's fate out from the counts alone, a club and a number at a time.
fn plain_fate(card: Card, mailbox: Mailbox) -> Text {
  var missing = List<CardId>(), held_too = List<CardId>()
  for writer, needed in card.counts {
    for number in mailbox.diary.counts[writer] + 1..=needed {
      short = id(writer, number)
      if mailbox.has_received(short) { held_too.push(short) } else { missing.push(short) }
    }
  }

  status(:held(missing, held_too))
}

test "each held card's sentences go through its short counts by club, and then by number" {
  var world = World(each(1..=3)), checked = 0
  for second in 0..120 {
    if second % 30 == 10 { world.toggle_pin() }
    for _ in 0..5 { _ = world.step(0.2) }
    for mailbox in world.post.mailboxes {
      for card in mailbox.held {
        expect status(statuses.at_club(world.post, card, mailbox.club)) == plain_fate(card, mailbox)
        checked += 1
      }
    }
  }

  expect checked > 500
}

test "columns are counted from 1, and a cheer names the winner" {
  var writer = Mailbox(2)
  move = Move { player: 2, round: 0, cell: Cell { column: 0, row: 3 } }
  expect message(writer.write(:move(move))) == "Our disc goes in column 1."
  expect message(writer.write(:cheer(4))) == "Well played, Erica!"
}

fn logged(world: World, writer: Club, number: Int) -> Card {
  world.logbook.card(id(writer, number)) else panic("it's kept")
}

fn fates_of(world: World, card: Card) -> List<Text> {
  others(card.id.writer).map(club => fate(club, fates.at_club(world, card, club)))
}

fn key_of(world: World, card: Card) -> List<Int> {
  [Order.before, :after, :neither].map(order => comparison.count(world.logbook, order, card))
}

test "in the opening scene, Beryl 7 has every kind of fate, and Delft 1 waited for Coral 1" {
  world = World.under_way()
  (beryl_7, delft_1) = (logged(world, 1, 7), logged(world, 3, 1))
  expect key_of(world, beryl_7) == [36, 0, 8] and key_of(world, delft_1) == [1, 36, 7]
  expect fates_of(world, beryl_7) == [
    "Amber: held for 3.3 s, until Delft 6 landed.",
    "Coral: opened as it landed.",
    "Delft: held, waiting for Amber 6 and Amber 7.",
    "Erica: on its way.",
    "Frost: on its way.",
  ]

  expect fates_of(world, delft_1)[3] == "Erica: held for 7.0 s, until Coral 1 landed."
}

fn verdict_on(world: World, leading: (Club, Int), other: (Club, Int)) -> Text {
  (a, b) = (logged(world, leading.0, leading.1), logged(world, other.0, other.1))
  verdict(comparison.verdict(world.logbook, a, b) else panic("they differ")).join(" ")
}

test "a verdict names the earlier card first, and says where the later one overtook it" {
  world = World.under_way()
  for (a, b, expected) in [
    (
      (1, 7),
      (0, 6),
      "Amber 6 came before Beryl 7, whose writer had seen 7 from Amber. Beryl 7 landed first at Delft.",
    ),
    (
      (3, 1),
      (2, 1),
      "Coral 1 came before Delft 1, whose writer had seen 1 from Coral. Delft 1 landed first at Erica and Frost.",
    ),
    ((1, 7), (1, 6), "Beryl 6 came before Beryl 7, whose writer had seen 6 from Beryl."),
  ] {
    expect verdict_on(world, a, b) == expected and verdict_on(world, b, a) == expected
  }
}

test "neither card came first, though their counts are equal or none of one's is above the other's" {
  world = World.under_way()
  expect logged(world, 4, 4).counts == [2, 1, 1, 1, 3, 2]
  expect logged(world, 5, 3).counts == [2, 1, 1, 1, 3, 2]
  expect verdict_on(world, (4, 4), (5, 3))
    == "Neither came before the other. Erica had seen 2 from Frost, and Frost had seen 3 from Erica. Erica 4 was first at Coral, Delft and Erica. Frost 3 was first at Amber, Beryl and Frost."

  expect logged(world, 2, 7).counts == [6, 6, 6, 6, 6, 4]
  expect verdict_on(world, (2, 7), (1, 7))
    == "Neither came before the other. Coral had seen 6 from Beryl, and Beryl had seen 6 from Coral. Coral 7 was first at Coral. Beryl 7 was first at Amber and Beryl."
}

test "a fate still names the card that set off its cascade once that card is forgotten" {
  var world = World(1)
  loop {
    expect world.time < 600
    _ = world.step(0.2)
    mark = world.logbook.marks.first_where(
      one => one.act is :opened(by) and world.logbook.card(by) is none
    ) else continue
    card = logged(world, mark.id.writer, mark.id.number)
    expect fates.at_club(world, card, mark.club) is :freed(seconds, by)
      and seconds >= 0
      and mark.act == :opened(by)
    return
  }
}
