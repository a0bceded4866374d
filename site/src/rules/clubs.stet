// The correspondence clubs, which are known by their numbers.

pub const club_count = 6

pub type Club = Int where 0 <= it < club_count

// One number for each club, such as how many of its cards somebody has read.
pub type Counts = [Size; club_count]

pub const all_clubs: [Club; club_count] = [0, 1, 2, 3, 4, 5]

// Every club but this one.
pub fn others(club: Club) -> List<Club> {
  claim every other: Club { result.has(other) == (other != club) }

  all_clubs.filter(other => other != club)
}
