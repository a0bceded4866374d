const direct: Signposts = [[0, 1, 2, 3, 4, 5]; club_count]

// Everything goes round a ring, one club at a time.
const ring: Signposts = [[1; 6], [2; 6], [3; 6], [4; 6], [5; 6], [0; 6]]

// A slow model that has no counts. It keeps the whole past of each card, as a set of names.
type Model {
  pasts: Map<CardId, Set<CardId>> = Map(),
  opened: List<Set<CardId>> = List.filled(club_count, Set()),
  waiting: List<Set<CardId>> = List.filled(club_count, Set()),
}

fn Model.is_ready(self, club: Club, id: CardId) -> Bool {
  for earlier in @pasts.get(id) else panic("nobody wrote that card") {
    if not @opened[club].has(earlier) { return false }
  }

  true
}

fn write(edit post: Post, edit model: Model, writer: Club, signposts: Signposts) {
  card = post.write(writer, :greeting, signposts)
  expect not model.pasts.has(card.id)
  model.pasts[card.id] = model.opened[writer]
  model.opened[writer].add(card.id)
}

fn land(edit post: Post, edit model: Model, at: Size, signposts: Signposts) {
  (club, id, is_for_club) =
    (post.bags[at].to, post.bags[at].card.id, post.bags[at].addressees.has(post.bags[at].to))
  if is_for_club and not model.opened[club].has(id) { model.waiting[club].add(id) }
  outcome = post.land(at, signposts)
  expect_followed(post, edit model, club, outcome)
}

// Whichever club is handed a card has it, whoever the bag was for.
fn deliver(edit post: Post, edit model: Model, at: Size, club: Club, signposts: Signposts) {
  id = copy post.bags[at].card.id
  if not model.opened[club].has(id) { model.waiting[club].add(id) }
  outcome = post.deliver(at, club, signposts)
  expect_followed(post, edit model, club, outcome)
}

fn expect_followed(post: Post, edit model: Model, club: Club, outcome: Outcome) {
  if outcome is :opened(cards) {
    for card in cards {
      expect model.is_ready(club, card.id) and not model.opened[club].has(card.id)
      expect model.waiting[club].has(card.id)
      model.waiting[club].swap_remove(card.id)
      model.opened[club].add(card.id)
    }
  }

  expect post.mailboxes[club].held.size == model.waiting[club].size
  for card in post.mailboxes[club].held { expect not model.is_ready(club, card.id) }
}

type Turn = write(Club) | land(u8) | land_newest | deliver(u8, Club) | send_spares(Club, Club)

test "in any order of writing and landing, the clubs do just what the model says" (
  turns: List<Turn>,
  is_ring: Bool,
) {
  signposts = if is_ring { ring } else { direct }
  var post = Post(), model = Model {}
  for turn in turns {
    match turn {
      :write(writer) => write(edit post, edit model, writer, signposts)
      :send_spares(from, to) => post.send_spares(from, to, Set())
      _ if post.bags.is_empty() => continue
      :land(pick) => land(edit post, edit model, Int(pick) % post.bags.size, signposts)
      :land_newest => land(edit post, edit model, post.bags.size - 1, signposts)
      :deliver(pick, club) =>
        deliver(edit post, edit model, Int(pick) % post.bags.size, club, signposts)
    }
  }

  // Landing the newest first makes as many cards wait as possible.
  while not post.bags.is_empty() { land(edit post, edit model, post.bags.size - 1, signposts) }
  for opened in model.opened { expect opened.size == model.pasts.size }
}

test "clubs that share a leg share a bag, and each takes its own copy" {
  var post = Post()
  _ = post.write(0, :greeting, ring)
  expect post.bags.map(bag => bag.addressees) == [[1, 2, 3, 4, 5]]
  expect post.land(0, ring) is :opened(_)
  expect post.bags.map(bag => (bag.from, bag.to, bag.addressees)) == [(1, 2, [2, 3, 4, 5])]
}

test "a spare copy opens in place of a slow card, which is then dropped" {
  var post = Post()
  _ = post.write(0, :greeting, direct)
  expect post.bags[0].to == 1 and post.land(0, direct) is :opened(_)

  // Club 3 hasn't got the card, so it has no copy to send. Club 1 sends one, and only once.
  post.send_spares(3, 2, Set())
  post.send_spares(1, 2, Set())
  post.send_spares(1, 2, Set())
  expect post.bags.map(bag => (bag.from, bag.to)) == [(0, 2), (0, 3), (0, 4), (0, 5), (1, 2)]
  expect Set.of(post.bags.map(bag => bag.number)).size == 5
  expect post.land(4, direct) is :opened(_)
  expect post.land(0, direct) is :duplicate
}

test "a held card awaits the bags that are bringing its club a missing card, and no others" {
  var post = Post()
  for _ in 0..3 { _ = post.write(0, :greeting, direct) }
  _ = post.write(4, :greeting, direct)

  // Club 2 gets the second and third of club 0's cards, and a later one is written.
  for number in [2, 3] {
    at = post.bags.find_where(bag => bag.is_taking(CardId { writer: 0, number }, 2))
    expect post.land(at else panic("it was sent"), direct) is :held
  }

  _ = post.write(0, :greeting, direct)
  third = post.mailboxes[2].held[1]
  awaited = post.bags.filter(bag => post.is_awaited(bag, 2, third))
  expect awaited.map(bag => (bag.card.id, bag.addressees))
    == [(CardId { writer: 0, number: 1 }, [2])]
}

test "a card that's on its way follows new signposts from its next stop" {
  var post = Post()
  _ = post.write(0, :greeting, ring)
  expect post.land(0, ring) is :opened(_) and post.land(0, direct) is :opened(_)
  expect post.bags.map(bag => (bag.from, bag.to, bag.addressees))
    == [(2, 3, [3]), (2, 4, [4]), (2, 5, [5])]

  // A club that it only passes through doesn't take a copy.
  post = Post()
  _ = post.write(0, :greeting, [[0, 1, 2, 3, 4, 1]; club_count])
  expect post.land(0, [[2; club_count]; club_count]) is :opened(_)
  expect post.land(3, direct) is :passed_on and post.mailboxes[2].diary.counts[0] == 0
  expect post.land(3, direct) is :opened(_) and post.mailboxes[5].diary.counts[0] == 1
}

fn legs(post: Post) -> List<(Club, Club, List<Club>)> {
  post.bags.map(bag => (bag.from, bag.to, bag.addressees))
}

test "a bag that's handed to its only addressee goes no farther" {
  var post = Post()
  _ = post.write(0, :greeting, direct)
  expect post.deliver(2, 3, direct) is :opened(_) and post.mailboxes[3].diary.counts[0] == 1
  expect legs(post) == [(0, 1, [1]), (0, 2, [2]), (0, 4, [4]), (0, 5, [5])]
}

test "a shared bag that's handed in goes on from there to the rest of its addressees" {
  var post = Post()
  _ = post.write(0, :greeting, ring)
  expect post.deliver(0, 3, ring) is :opened(_) and legs(post) == [(3, 4, [1, 2, 4, 5])]
}

test "a club that a bag wasn't for takes its card, sends it on, and throws away its own copy" {
  var post = Post()
  _ = post.write(0, :greeting, direct)
  expect post.deliver(0, 5, direct) is :opened(_)
  expect legs(post)[3..] == [(0, 5, [5]), (5, 1, [1])]
  expect post.land(3, direct) is :duplicate and post.land(3, direct) is :opened(_)
}

test "a card that's handed in too soon is held, and one that's handed back isn't opened again" {
  var post = Post()
  for _ in 0..2 { _ = post.write(0, :greeting, ring) }
  expect post.deliver(1, 1, ring) is :held and post.mailboxes[1].diary.counts[0] == 0
  expect post.deliver(0, 0, ring) is :duplicate and post.mailboxes[0].diary.counts[0] == 2
  expect post.land(1, ring) is :opened([_, _])
}

test "nothing is sent on to a club that has another copy coming, or has the card already" {
  var post = Post()
  _ = post.write(0, :greeting, direct)
  expect post.land(0, direct) is :opened(_)
  for to in [2, 3] { post.send_spares(1, to, Set()) }
  expect post.deliver(4, 5, direct) is :opened(_)
  expect legs(post) == [(0, 2, [2]), (0, 3, [3]), (0, 4, [4]), (0, 5, [5]), (1, 3, [3])]

  expect post.land(4, direct) is :opened(_) and post.deliver(1, 4, direct) is :opened(_)
  expect legs(post) == [(0, 2, [2]), (0, 4, [4]), (0, 5, [5])]
}
