// The archipelago: the post, the routes that it goes by, and the clubs that write to each other.
import math { pi }
import random { Rng }
import shading { Vec2, direction, saturate, sin, smoothstep, vec2 }
import ../rules/bag { Bag, is_signposted, legs_left }
import ../rules/clubs { Club, all_clubs, club_count }
import ../rules/logbook { Logbook, has_landed, is_log_of }
import ../rules/post { Outcome, Post, are_same_or_new }
import ../rules/routes { Network, Pair, Route, has_route }
import ../rules/signposts { Signposts }
import ./chart { Arc, Chart }
import ./clubhouse { Clubhouse, keeps_up_with, only_arrivals_orbit }
import ./events { Event }
import ./holds { Holds }
import ./sparks { Sparks }
import ./squall { Squall }

part proofs/world

// Nobody writes while a mailbox holds this many cards, so a bag can be held up for ever.
pub const full_mailbox = 26

const lane_width: F32 = 14
const stray_distance: F32 = 11

// No bag is farther than this from its route, unless it has been lifted.
pub const widest_swerve = lane_width + stray_distance

// `longest_cascade` is the most cards that one straggler has freed. `untold` has what has happened
// since the last step, which the next one tells of. So nothing flashes or chimes in a pause.
pub type World {
  pub readonly post: Post = Post(),
  pub readonly logbook: Logbook = Logbook(),
  pub readonly network: Network = Network(),
  pub readonly clubhouses: List<Clubhouse>,
  pub readonly chart: Chart = Chart(1.6),
  pub holds: Holds = Holds(),
  pub squall: Squall = Squall {},
  pub readonly sparks: Sparks = Sparks(),
  pub readonly time: F64 = 0,
  pub readonly longest_cascade: Int = 0,
  untold: List<Event> = [],
  rng: Rng,
}
  // Every bag is on a route, though that may have closed since it set off.
  claim every bag in @post.bags { has_route(@network.routes, bag.from, bag.to) }
  // What each club shows is what its mailbox has.
  claim show_the_post(@clubhouses, @post)
  // And so is what the logbook says of it.
  claim is_log_of(@logbook, @post.mailboxes, @post.ledger)

spec fn show_the_post(clubhouses: [Clubhouse], post: Post) -> Bool {
  clubhouses.size == club_count
    and every club: Club { keeps_up_with(clubhouses[club], post.mailboxes[club]) }
}

pub fn World.new(seed: Int) -> World {
  World { clubhouses: all_clubs.map(club => Clubhouse(club)), rng: random.new(seed) }
}

// The page opens on a world that has had a head start, in seconds. The least lets the games get
// going, and the most keeps the page from taking long to open if few cards are ever held.
// test/long-sitting.sh rewrites the lines for `least_head_start` and `head_start_step` in a copy of
// this file, so keep it in step with them.
const least_head_start = 30
const most_head_start = 120
const head_start_step: F32 = 0.05

// The head start goes on until there are this many held cards to look at.
const cards_to_open_on = 8

pub fn World.under_way() -> World {
  var world = World(1)
  while world.time < least_head_start
      or (world.time < most_head_start and world.count_spiraled_out() < cards_to_open_on) {
    _ = world.step(head_start_step)
  }

  world.sparks = Sparks()
  world
}

// How many of the cards in orbit have had time to reach a ring.
fn World.count_spiraled_out(self) -> Int {
  @clubhouses.sum(clubhouse => clubhouse.orbit.satellites.count(one => one.has_spiraled_out()))
}

// Sparks don't follow the islands when those move, so they're put out.
pub fn World.resize(edit self, chart: Chart) {
  if chart != @chart { (@chart, @sparks) = (chart, Sparks()) }
}

pub fn World.route_of(self, bag: Bag) -> Route {
  ends = Pair.of_clubs(bag.from, bag.to) else panic("a bag goes from one club to another")
  @network.route(ends) else panic("a bag is only sent by a route")
}

// The bag's route, in the direction that it's going.
pub fn World.leg_of(self, bag: Bag) -> Arc {
  arc = @chart.arc(@route_of(bag))
  if bag.from < bag.to { arc } else { arc.reversed() }
}

pub fn World.place_of(self, bag: Bag) -> Vec2 { @place_on_route(bag) + @holds.lift_of(bag.number) }

// Bags keep to the right, so that they pass each other. Each also strays a little in a direction of
// its own, so that those which bunch up don't hide one another.
pub fn World.place_on_route(self, bag: Bag) -> Vec2 {
  (leg, along) = (@leg_of(bag), saturate(bag.progress))
  lane = leg.heading(along).perpendicular() * (lane_width * sin(along * pi))
  stray = direction(F32(bag.card.id.writer + bag.card.id.number % 5 * 6) * 2.4) * stray_distance
  leg.at(along) + lane + stray * smoothstep(0, 0.15, min(along, 1 - along))
}

pub fn World.is_backed_up(self) -> Bool {
  @post.mailboxes.any(mailbox => mailbox.held.size >= full_mailbox)
}

// The two clubs use a new route at once, for spare copies of what the other is still waiting for.
pub fn World.open_route(edit self, ends: Pair) {
  claim is_catching_up(self, ends.low, ends.high, old self)
  claim is_catching_up(self, ends.high, ends.low, old self)

  @network.open(ends)
  held_up = @holds.stopped()
  @post.send_spares(ends.low, ends.high, held_up)
  prove is_catching_up(self, ends.low, ends.high, old self)
  @post.send_spares(ends.high, ends.low, held_up)
}

// Each card that `from` has opened and `to` lacks is going straight there, in a bag that's free to
// fly: one that's new, or that no hand or pin is holding up.
spec fn is_catching_up(world: World, from: Club, to: Club, earlier: World) -> Bool {
  every card in world.post.mailboxes[from].diary.entries {
    world.post.mailboxes[to].has_received(card.id) or any bag in world.post.bags {
      bag.from == from
        and bag.to == to
        and bag.is_taking(card.id, to)
        and (bag.number >= earlier.post.bags_sent or not is_held_up(bag, world.holds))
    }
  }
}

// Returns false if the route has to stay, because it's the only way between some clubs.
pub fn World.close_route(edit self, ends: Pair) -> Bool { @network.close(ends) }

pub fn World.stretch(edit self, ends: Pair, pull: Vec2) { @network.stretch(ends, pull) }

// Pins the bag that's nearest to halfway, or if any are pinned already, lets them all go.
pub fn World.toggle_pin(edit self) {
  if not @holds.pinned.is_empty() { return @holds.unpin_all() }
  if @post.bags.min_by(bag => (bag.progress - 0.5).abs()) is some(bag) { @holds.pin(bag.number) }
}

pub fn World.greet(edit self, club: Club) { @clubhouses[club].greet() }

// The bag with this number lands at once, at this club, wherever it was bound.
pub fn World.deliver(edit self, number: Int, club: Club) {
  // The club has the bag's card, and the bag has gone.
  claim every bag in old @post.bags {
    if bag.number == number { @post.mailboxes[club].has_received(bag.card.id) }
  }

  claim every bag in @post.bags { bag.number != number }
  claim every other: Club {
    other == club or identical(@post.mailboxes[other], (old @post.mailboxes)[other])
  }

  // Every other bag is where it was, and only this one's pin comes out.
  claim every bag in old @post.bags {
    bag.number == number or any kept in @post.bags { identical(kept, bag) }
  }

  claim identical(@network, old @network) and identical(@chart, old @chart)
  claim every other: Int {
    @holds.pinned.has(other) == (other != number and (old @holds).pinned.has(other))
      and identical(@holds.lift_of(other), (old @holds).lift_of(other))
  }

  at = @post.bags.find_where(bag => bag.number == number) else panic("that bag isn't out")
  @land(at, club, (edit post, ways) => post.deliver(at, club, ways))
  @holds.forget(number)
}

// Moves the world on by a short time, and returns what happened in it.
pub fn World.step(edit self, seconds: F32) -> List<Event> {
  // Each bag either lands or moves on, unless it's held up.
  claim not @post.bags.any(has_arrived)
  claim every bag in old @post.bags {
    every later in @post.bags {
      if later.number == bag.number { has_moved_on(bag, later, seconds, old @holds) }
    }
  }

  // A bag that's held up doesn't land.
  claim every bag in old @post.bags {
    if bag.progress < 1 and is_held_up(bag, old @holds) {
      any later in @post.bags { later.number == bag.number }
    }
  }

  // Each bag that sets off goes by the signposts, and so never by a closed route.
  claim are_sent_by(@network.signposts(), @post, old @post) and identical(@network, old @network)

  // Nobody writes while a mailbox is full.
  claim if any mailbox in @post.mailboxes { mailbox.held.size >= 26 } {
    identical(@post.ledger, old @post.ledger)
  }

  // A card that's still unread was opened under 2.8 seconds ago, and a frame takes 0.2 at most.
  claim every clubhouse in @clubhouses {
    every next in clubhouse.unread { @time - next.opened_at < 2.8 }
  }

  @time += seconds
  @squall.step(seconds)
  @carry_bags(seconds)
  spec carried = @post

  // A speed of 0 brings no bag to the end of its leg.
  prove every at, bag in old @post.bags {
    if bag.progress < 1 and is_held_up(bag, old @holds) { not has_arrived(carried.bags[at]) }
  } by {
    stays_put(bag, carried.bags[at], seconds, old @holds)
  }

  @land_bags()
  var events = replace(edit @untold, [])
  for edit clubhouse in @clubhouses { clubhouse.step(seconds, @time, edit events) }
  if not @is_backed_up() { @write_cards(edit events) }
  prove are_same_or_new(@post, carried) and keeps_flying(@post, carried)
  @sparks.step(seconds)
  for event in events { @sparks.show(event, @chart) }
  events
}

fn World.carry_bags(edit self, seconds: F32) {
  claim @post.bags.size == old @post.bags.size and @post.bags_sent == old @post.bags_sent
  claim every at, bag in old @post.bags { has_moved_on(bag, @post.bags[at], seconds, old @holds) }

  for at in 0..@post.bags.size { @post.carry(at, seconds * @speed_of(@post.bags[at])) }
}

spec fn has_moved_on(bag: Bag, later: Bag, seconds: F32, holds: Holds) -> Bool {
  any speed: F32 {
    is_fair_speed(speed, bag, holds)
      and identical(later, Bag { ..bag, progress: bag.progress + seconds * speed })
  }
}

spec fn is_held_up(bag: Bag, holds: Holds) -> Bool {
  holds.in_hand == bag.number or holds.pinned.has(bag.number)
}

spec fn are_sent_by(signposts: Signposts, post: Post, earlier: Post) -> Bool {
  every bag in post.bags {
    bag.number < earlier.bags_sent or is_signposted(bag, signposts)
  }
}

// Whether every bag that hadn't finished its leg is still out.
spec fn keeps_flying(post: Post, earlier: Post) -> Bool {
  every bag in earlier.bags {
    bag.progress >= 1 or any kept in post.bags { identical(kept, bag) }
  }
}

// Only a hand or a pin stops a bag. On the slowest route, in the squall, a leg takes 500 seconds at
// most.
spec fn is_fair_speed(speed: F32, bag: Bag, holds: Holds) -> Bool {
  if is_held_up(bag, holds) { speed == 0 } else { 0.002 <= speed <= 0.51 }
}

// The share of its leg that a bag covers in a second.
fn World.speed_of(self, bag: Bag) -> F32 {
  proved require has_route(@network.routes, bag.from, bag.to)
  claim is_fair_speed(result, bag, @holds)
  claim never panics

  if @holds.stops(bag.number) { return 0 }
  @squall.pace_at(@leg_of(bag).at(saturate(bag.progress)), @chart) / @route_of(bag).delay()
}

fn World.land_bags(edit self) {
  spec signposts = old @network.signposts()
  claim identical(@network, old @network) and identical(@post.ledger, old @post.ledger)
  claim are_same_or_new(@post, old @post) and are_sent_by(signposts, @post, old @post)
  claim keeps_flying(@post, old @post)

  // Every bag that has finished its leg lands, and each counts down its addressees' wait.
  claim not @post.bags.any(has_arrived)
  claim every club: Club {
    legs_left(@post.bags, club, signposts) == legs_beyond(old @post.bags, club, signposts)
  }

  claim terminates

  while @post.bags.find_where(has_arrived) is some(at) {
    decreases @post.bags.count(has_arrived)
    invariant keeps_flying(@post, old @post) and is_log_of(@logbook, @post.mailboxes, @post.ledger)
    invariant identical(@network, old @network) and show_the_post(@clubhouses, @post)
    invariant every club: Club {
      legs_beyond(@post.bags, club, signposts) == legs_beyond(old @post.bags, club, signposts)
    }

    @end_leg(at)
  }
}

// The bag at this position has finished its leg, and lands where it was bound.
fn World.end_leg(edit self, at: Size) {
  proved require at < @post.bags.size and has_arrived(@post.bags[at])
  spec signposts = old @network.signposts()
  claim identical(@network, old @network) and identical(@post.ledger, old @post.ledger)
  claim are_same_or_new(@post, old @post) and are_sent_by(signposts, @post, old @post)
  claim keeps_flying(@post, old @post)
  claim @post.bags.count(has_arrived) == (old @post.bags).count(has_arrived) - 1
  claim every club: Club {
    legs_beyond(@post.bags, club, signposts) == legs_beyond(old @post.bags, club, signposts)
  }

  claim terminates

  @land(at, @post.bags[at].to, (edit post, ways) => post.land(at, ways))
  proof one_fewer_has_arrived(old @post.bags, @post.bags, at)
}

// The bag at this position lands at the club, and the logbook and the picture follow suit.
// `set_down` tells the post how it came. It's passed in so that only a delivery by hand has any way
// to reach `Post.deliver`, as app.stet claims.
fn World.land(edit self, at: Size, club: Club, set_down: fn(edit Post, Signposts) -> Outcome) {
  card = @post.bags[at].card
  spec before = @post
  proof only_arrivals_orbit(@clubhouses[club], @post.mailboxes[club], card.id)
  outcome = set_down(edit @post, @network.signposts())
  proved require has_landed(club, card.id, outcome, @post, before)
  proof keep_to_routes(before.bags[..at] + before.bags[at + 1..], @post.bags, @network)
  @logbook.note_landing(club, card.id, outcome, @time, @post, proof_only(before))
  @clubhouses[club].show_landing(card, outcome, @time, edit @untold)
  if outcome is :opened(cards) { @longest_cascade = max(@longest_cascade, cards.size - 1) }

  // Only this club's mailbox and orbit have changed, and by the same cards.
  prove keeps_up_with(@clubhouses[club], @post.mailboxes[club])
}

fn has_arrived(bag: Bag) -> Bool { bag.progress >= 1 }

spec fn arrivals_for(bags: [Bag], club: Club) -> Int {
  bags.count(bag => bag.progress >= 1 and bag.addressees.has(club))
}

// The legs that a club has left to wait for, apart from those that have just been finished.
spec fn legs_beyond(bags: [Bag], club: Club, signposts: Signposts) -> Int {
  legs_left(bags, club, signposts) - arrivals_for(bags, club)
}

fn World.write_cards(edit self, edit events: List<Event>) {
  claim are_same_or_new(@post, old @post) and are_sent_by(@network.signposts(), @post, old @post)
  claim keeps_flying(@post, old @post)
  claim if not (old @post.bags).any(has_arrived) { not @post.bags.any(has_arrived) }
  claim every club: Club {
    identical(@post.mailboxes[club].held, (old @post.mailboxes)[club].held)
  }

  for club in all_clubs {
    message = @clubhouses[club].compose(edit @rng, edit events) else continue
    spec before = @post
    card = @post.write(club, message, @network.signposts())
    proof keep_to_routes(before.bags, @post.bags, @network)
    @logbook.note_writing(card, @time, @post, proof_only(before))
    events.push(Event { club, what: :wrote(card) })
  }
}
