// Where things are on the chart. Its middle is (0, 0), y runs down, and a unit is about a pixel in
// a laptop's window.
import shading { Camera2d, Vec2, vec2 }
import ../rules/clubs { Club, club_count }
import ../rules/game { Cell }
import ../rules/routes { Pair, Route }

// The islands make a rough ring, and each of these is a share of its radius.
const spots: [Vec2; club_count] = [
  vec2(-1, 0.04),
  vec2(-0.4, -0.94),
  vec2(0.42, -1),
  vec2(1, -0.06),
  vec2(0.4, 0.93),
  vec2(-0.42, 1),
]

pub const cell_size: F32 = 6.4
const board_spacing: F32 = 46

// `size` is how much of the chart the window shows. `zoom` is under 1 if the chart has shrunk to
// make room for the words, and `middle` is where its middle is in the window.
pub data Chart {
  size: Vec2,
  radius: Vec2,
  is_upright: Bool,
  zoom: F32 = 1,
  middle: Vec2 = vec2(0.5, 0.5),
}

// `aspect` is the window's width over its height. In a tall window the ring is turned on its end.
pub fn Chart.new(aspect: F32) -> Chart {
  is_upright = aspect < 0.85
  least = if is_upright { vec2(600, 1220) } else { vec2(1120, 800) }
  size = vec2(aspect, 1) * max(least.y, least.x / aspect)
  room = size / 2 - if is_upright { vec2(130, 265) } else { vec2(150, 170) }
  Chart { size, radius: room.min(vec2(640, 480)), is_upright }
}

// The islands keep their places on it, and the window shows more sea around them.
pub fn Chart.shrunk(self, zoom: F32, middle: Vec2) -> Chart {
  Chart { ..self, size: @size / zoom, zoom: @zoom * zoom, middle }
}

pub fn Chart.camera(self) -> Camera2d {
  Camera2d { top_left: @from_window(Vec2.zero()), size: @size }
}

// Places in the window run from (0, 0) to (1, 1).
pub fn Chart.from_window(self, uv: Vec2) -> Vec2 { (uv - @middle) * @size }

pub fn Chart.to_window(self, at: Vec2) -> Vec2 { at / @size + @middle }

// The ring sits a little high, since each club's boards and name are below its mailbox. In a tall
// window, the postcard is below those.
pub fn Chart.mailbox(self, club: Club) -> Vec2 {
  spot = if @is_upright { spots[club].perpendicular() } else { spots[club] }
  spot * @radius - vec2(0, if @is_upright { 72 } else { 28 })
}

// The top of a club's name, which is just below its boards.
pub fn Chart.name_of(self, club: Club) -> Vec2 { @mailbox(club) + vec2(0, 89) }

// The middle of a cascade's count, which is above the fullest orbit.
pub fn Chart.tally_of(self, club: Club) -> Vec2 { @mailbox(club) - vec2(0, 105) }

// The middle of a club's own copy of one of the games.
pub fn Chart.board(self, club: Club, table: Int) -> Vec2 {
  @mailbox(club) + vec2(F32(table - 1) * board_spacing, 68)
}

pub fn Chart.cell(self, club: Club, table: Int, cell: Cell) -> Vec2 {
  from_middle =
    vec2(F32(cell.column) - F32(game.columns - 1) / 2, F32(game.rows - 1) / 2 - F32(cell.row))
  @board(club, table) + from_middle * cell_size
}

// A curve whose middle is `bow` away from the straight line between its ends.
pub data Arc { from: Vec2, to: Vec2, bow: Vec2 }

pub fn Arc.at(self, t: F32) -> Vec2 { @from.mix(@to, t) + @bow * (4 * t * (1 - t)) }

pub fn Arc.heading(self, t: F32) -> Vec2 { (@to - @from + @bow * (4 - 8 * t)).normalize_or_zero() }

pub fn Arc.reversed(self) -> Arc { Arc { from: @to, to: @from, bow: @bow } }

// From the route's lower club to its higher one.
pub fn Chart.arc(self, route: Route) -> Arc {
  (from, to) = (@mailbox(route.ends.low), @mailbox(route.ends.high))
  Arc { from, to, bow: route.pull.rotate((to - from).normalize_or_zero()) }
}
