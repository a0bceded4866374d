import ../rules/game { Cell, Move }
import ../rules/mailbox { Mailbox }
import ../world/spotlight { Subject }
import ../world/world { World }

fn id(writer: Int, number: Int) -> CardId { CardId { writer, number } }

test "a held card says what it's waiting for" {
  expect status(:held([id(5, 2)], [])) == "Held, waiting for Frost 2."
  expect status(:held([id(0, 9), id(2, 14)], [])) == "Held, waiting for Amber 9 and Coral 14."
  expect status(:held([id(1, 3), id(1, 4), id(3, 1)], []))
    == "Held, waiting for Beryl 3 and 2 more."
  expect status(:on_its_way(7)) == "On its way. 7 cards are waiting for it."
}

test "with Delft 7 pinned, Delft 9 is said to wait for it, and for six that are held too" {
  var world = World.under_way()
  world.toggle_pin()
  for _ in 0..700 { _ = world.step(0.1) }
  beryl = world.post.mailboxes[1]
  card = beryl.held.first_where(one => one.id == id(3, 9)) else panic("Beryl holds it")
  expect card.counts == [9, 8, 10, 8, 10, 8] and beryl.diary.counts == [9, 12, 8, 6, 8, 7]
  expect status(Subject { card, reader: 1 }.status(world))
    == "Held, waiting for Delft 7. Coral 9 and 5 more have come, but are held too."
}

// Works a held card's fate out from the counts alone, a club and a number at a time.
fn plain_fate(card: Card, mailbox: Mailbox) -> Text {
  var missing = List<CardId>(), held_too = List<CardId>()
  for writer, needed in card.counts {
    for number in mailbox.diary.counts[writer] + 1..=needed {
      short = id(writer, number)
      if mailbox.has_received(short) { held_too.push(short) } else { missing.push(short) }
    }
  }

  status(:held(missing, held_too))
}

test "each held card's sentences go through its short counts by club, and then by number" {
  var world = World(each(1..=3)), checked = 0
  for second in 0..120 {
    if second % 30 == 10 { world.toggle_pin() }
    for _ in 0..5 { _ = world.step(0.2) }
    for mailbox in world.post.mailboxes {
      for card in mailbox.held {
        expect status(Subject { card, reader: mailbox.club }.status(world))
          == plain_fate(card, mailbox)
        checked += 1
      }
    }
  }

  expect checked > 500
}

test "columns are counted from 1, and a cheer names the winner" {
  var writer = Mailbox(2)
  move = Move { player: 2, round: 0, cell: Cell { column: 0, row: 3 } }
  expect message(writer.write(:move(move))) == "Our disc goes in column 1."
  expect message(writer.write(:cheer(4))) == "Well played, Erica!"
}
