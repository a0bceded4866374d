// The signposts that a card follows from club to club, and how far they take it.
import ./clubs { Club, club_count }

// `signposts[here][addressee]` is the next stop for a card that's here and bound for there.
pub type Signposts = [[Club; club_count]; club_count]

// How many legs a card flies by these signposts. It's `club_count` for one that goes in circles.
pub spec fn legs_by(signposts: Signposts, from: Club, to: Club) -> Int {
  legs_up_to(signposts, from, to, club_count)
}

pub spec fn legs_up_to(signposts: Signposts, from: Club, to: Club, limit: Int) -> Int {
  claim 0 <= result <= max(limit, 0)

  if from == to or limit <= 0 { return 0 }
  1 + legs_up_to(signposts, signposts[from][to], to, limit - 1)
}

// From any club to any other, a card gets there in five legs at most.
pub spec fn lead_everywhere(signposts: Signposts) -> Bool {
  every from in 0..club_count {
    every to in 0..club_count { legs_by(signposts, from, to) < club_count }
  }
}

// Where the signposts lead everywhere, each leg leaves one fewer to fly.
pub proof fn each_leg_is_nearer(signposts: Signposts, from: Club, to: Club) {
  require lead_everywhere(signposts) and from != to
  claim legs_by(signposts, from, to) == 1 + legs_by(signposts, signposts[from][to], to)
}
