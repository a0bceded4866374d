fn ids(cards: [Card]) -> List<(Int, Int)> {
  cards.map(card => (Int(card.id.writer), card.id.number))
}

test "a reply that comes first is held, and opens right after the move" {
  var mover = Mailbox(0), replier = Mailbox(1), onlooker = Mailbox(2)
  move = mover.write(:greeting)
  expect ids(replier.receive(move)) == [(0, 1)]
  reply = replier.write(:greeting)
  expect reply.counts == [1, 0, 0, 0, 0, 0]

  expect onlooker.receive(reply).is_empty()
  expect ids(onlooker.held) == [(1, 1)]
  expect ids(onlooker.receive(move)) == [(0, 1), (1, 1)]
  expect onlooker.held.is_empty() and onlooker.diary.counts == [1, 1, 0, 0, 0, 0]
}

test "one writer's cards open in the order that they were sent" {
  var writer = Mailbox(3), reader = Mailbox(4)
  (first, second, third) =
    (writer.write(:greeting), writer.write(:greeting), writer.write(:greeting))
  expect reader.receive(third).is_empty() and reader.receive(second).is_empty()
  expect ids(reader.receive(first)) == [(3, 1), (3, 2), (3, 3)]
}

test "cards whose writers hadn't heard from each other don't wait for each other" {
  var early = Mailbox(0), late = Mailbox(1), reader = Mailbox(2)
  (first, second) = (early.write(:greeting), late.write(:greeting))
  expect ids(reader.receive(second)) == [(1, 1)]
  expect ids(reader.receive(first)) == [(0, 1)]
}

test "a second copy is dropped, whether the first is held or open" {
  var writer = Mailbox(0), reader = Mailbox(1)
  (first, second) = (writer.write(:greeting), writer.write(:greeting))
  expect reader.receive(second).is_empty() and reader.receive(second).is_empty()
  expect reader.held.size == 1
  expect ids(reader.receive(first)) == [(0, 1), (0, 2)]
  expect reader.receive(first).is_empty() and reader.held.is_empty()
}
