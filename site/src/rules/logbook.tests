import random
import ./clubs { all_clubs, club_count }
import ./post { Post }
import ./signposts { Signposts }

// Club 0's cards for club 5 go by way of club 1, whose own copy comes by way of club 2. So club 1
// passes on a bag that isn't for it. All the rest go straight there.
const direct: [Club; club_count] = [0, 1, 2, 3, 4, 5]
const roundabout: Signposts = [[0, 2, 2, 3, 4, 1], direct, direct, direct, direct, direct]

// The post and its logbook, beside a slow model that has no counts and forgets nothing. For each
// club, `done` has the cards that it has sent or opened and `waiting` those that it holds.
pub data Office {
  post: Post = Post(),
  logbook: Logbook = Logbook(),
  time: F64 = 0,
  pasts: Map<CardId, Set<CardId>> = Map(),
  done: List<Set<CardId>> = List.filled(club_count, Set()),
  waiting: List<List<CardId>> = List.filled(club_count, []),
  opened_by_all: List<CardId> = [],
  story: List<Mark> = [],
}

pub fn Office.write(edit self, club: Club) {
  @time += 1
  spec before = @post
  card = @post.write(club, :greeting, roundabout)
  @logbook.note_writing(card, @time, @post, proof_only(before))

  @pasts[card.id] = @done[club]
  @done[club].add(card.id)
  @story.push(Mark { club, id: card.id, act: :wrote, time: @time })
}

pub fn Office.land(edit self, at: Size) {
  @time += 1
  bag = copy @post.bags[at]
  (club, id, time) = (bag.to, bag.card.id, @time)
  spec before = @post
  outcome = @post.land(at, roundabout)
  @logbook.note_landing(club, id, outcome, time, @post, proof_only(before))

  if bag.addressees.has(club) { @receive(club, id) }
}

fn Office.deliver(edit self, at: Size, club: Club) {
  @time += 1
  id = copy @post.bags[at].card.id
  spec before = @post
  outcome = @post.deliver(at, club, roundabout)
  @logbook.note_landing(club, id, outcome, @time, @post, proof_only(before))

  @receive(club, id)
}

fn Office.receive(edit self, club: Club, id: CardId) {
  time = @time
  if @done[club].has(id) or @waiting[club].has(id) {
    return @story.push(Mark { club, id, act: :thrown_away, time })
  }

  @waiting[club].push(id)
  if not @is_ready(club, id) { @story.push(Mark { club, id, act: :held, time }) }
  while @waiting[club].find_where(one => @is_ready(club, one)) is some(next) {
    opened = @waiting[club].remove(next)
    @done[club].add(opened)
    @story.push(Mark { club, id: opened, act: :opened(id), time })
    if @done.all(cards => cards.has(opened)) { @opened_by_all.push(opened) }
  }
}

fn Office.is_ready(self, club: Club, id: CardId) -> Bool {
  for earlier in @pasts.get(id) else panic("nobody wrote that card") {
    if not @done[club].has(earlier) { return false }
  }

  true
}

fn Office.expect_logged(self) {
  forgotten = Set.of(@opened_by_all[..max(@opened_by_all.size - 200, 0)])
  expect @logbook.cards.map(card => card.id) == @pasts.keys().filter(id => not forgotten.has(id))
  expect @logbook.marks == @story.filter(mark => not forgotten.has(mark.id))
}

pub type Turn = write(Club) | land(u8) | land_newest | deliver(u8, Club) | send_spares(Club, Club)
pub type Turns = List<Turn> where it.size <= 100

pub fn Office.play(edit self, turn: Turn) {
  match turn {
    :write(club) => @write(club)
    :send_spares(from, to) => @post.send_spares(from, to, Set())
    _ if @post.bags.is_empty() => return
    :land(pick) => @land(Int(pick) % @post.bags.size)
    :land_newest => @land(@post.bags.size - 1)
    :deliver(pick, club) => @deliver(Int(pick) % @post.bags.size, club)
  }
}

test "in any order of writing and landing, the marks are just what the model did" (turns: Turns) {
  set_time_limit(4m)
  var office = Office {}
  for turn in turns { office.play(turn) }
  office.expect_logged()
  while not office.post.bags.is_empty() { office.play(:land_newest) }
  office.expect_logged()
}

test "in a long run, the cards that are forgotten are the first to be opened by all" {
  set_time_limit(4m)
  var office = Office {}, rng = random.new(each(1..=2))
  while office.opened_by_all.size < 260 {
    (club, other) = (all_clubs[rng.below(club_count)], all_clubs[rng.below(club_count)])
    office.play(:write(club))
    if rng.below(4) == 0 { office.play(:send_spares(club, other)) }
    while office.post.bags.size > 25 { office.play(:land(u8(rng.below(256)))) }
    office.expect_logged()
  }

  // They weren't opened by all in the order that they were written, and every kind of mark was
  // made.
  expect office.opened_by_all[..60].sorted_by(id => (id.writer, id.number))
    != office.pasts.keys()[..60].sorted_by(id => (id.writer, id.number))
  expect [Act.held, :thrown_away].all(act => office.logbook.marks.any(mark => mark.act == act))
}

test "a bag that's passing through leaves no mark" {
  var office = Office {}
  office.write(0)
  expect (office.post.bags[0].to, office.post.bags[0].addressees) == (1, [5])
  office.land(0)
  expect office.logbook.marks.map(mark => (mark.club, mark.act)) == [(0, :wrote)]
}
