// How the words and the chart share the window, in pixels. Each block of words has room kept for
// the most that it can say, so that only the window's size decides. The style sheets keep the words
// within that room, and covering.tests checks that they do.
import shading { Vec2, vec2 }
import ../rules/clubs { Club, Counts, all_clubs, club_count }
import ../rules/routes { Pair, Route }
import ../world/chart { Chart }
import ../world/orbit
import ../world/world { widest_swerve }

// A club's mailbox and boards lie within this much of the chart, from its name up to its flag.
const club_size = vec2(138, 119)

// The frame reaches this far from the middle of a card or a bag, with its dark edge.
const frame_reach = vec2(27, 23)

// The words give way in this order.
pub table Wording | has_subtitle: Bool | has_every_suggestion: Bool | has_message: Bool {
  everything      | true               | true                       | true
  no_subtitle     | false              | true                       | true
  one_suggestion  | false              | false                      | true
  least           | false              | false                      | false
}

pub data Area { low: Vec2, high: Vec2 }

// `anchor` says which point of it is `at`, from (0, 0) for its top left to (1, 1).
pub fn Area.new(at: Vec2, size: Vec2, anchor: Vec2) -> Area {
  Area { low: at - size * anchor, high: at + size * (vec2(1, 1) - anchor) }
}

pub fn Area.overlaps(self, other: Area) -> Bool {
  @low.x < other.high.x
    and other.low.x < @high.x
    and @low.y < other.high.y
    and other.low.y < @high.y
}

pub data Layout { window: Vec2, chart: Chart, wording: Wording }

// The words give way until they're clear of the clubs on the whole chart. The chart then moves or
// shrinks, if it has to, until they cover nothing that must be seen. A window that's too small for
// that gets the whole chart.
pub fn Layout.new(window: Vec2) -> Layout {
  spec whole_chart = Chart(window.x / window.y)
  claim result.fits() or identical(result.chart, whole_chart)

  // The orbits cost a window none of its words.
  claim every wording: Wording {
    if (Layout { window, chart: whole_chart, wording }).has_room_for_words() {
      Int(result.wording) <= Int(wording)
    }
  }

  chart = Chart(window.x / window.y)
  wording =
    Wording.all.first_where(wording => (Layout { window, chart, wording }).has_room_for_words())
  whole = Layout { window, chart, wording: wording else :least }
  if whole.fits() { return whole }
  for percent in reverse 40..=100 {
    zoom = F32(percent) / 100
    shift =
      (Layout { ..whole, chart: chart.shrunk(zoom, chart.middle) }).least_shift() else continue
    moved = Layout { ..whole, chart: chart.shrunk(zoom, chart.middle + shift / window) }
    if moved.fits() { return moved }
  }

  whole
}

// The shortest move of the chart that leaves no sight under any words. It keeps them in the window,
// and the cascades' counts too.
fn Layout.least_shift(self) -> Vec2? {
  sights = @sights()

  // These two are areas of moves: those that keep to the window, and those that hide a sight.
  var leeway = Area { low: @window * -1, high: @window }
  for area in sights + all_clubs.map(club => @tally(club)) {
    leeway.low = leeway.low.max(area.low * -1)
    leeway.high = leeway.high.min(@window - area.high)
  }

  barred = @words()
    .flat_map(cover => sights.map(sight => moves_under(cover, sight)))
    .filter(area => area.overlaps(leeway))

  // In each direction, the shortest move is either nothing or just to the edge of one of those.
  edges = [Vec2.zero(), leeway.low, leeway.high] + barred.flat_map(area => [area.low, area.high])
  across = edges.map(edge => edge.x).filter(x => leeway.low.x <= x <= leeway.high.x)
  down = edges.map(edge => edge.y).filter(y => leeway.low.y <= y <= leeway.high.y)
  across
    .flat_map(x => down.map(y => vec2(x, y)))
    .filter(shift => not barred.any(area => area.overlaps(Area { low: shift, high: shift })))
    .min_by(shift => shift.length())
}

// A tenth of a pixel allows for rounding.
fn moves_under(cover: Area, sight: Area) -> Area {
  Area { low: cover.low - sight.high - 0.1, high: cover.high - sight.low + 0.1 }
}

// Whether all of it is in the window, and none under any words.
pub fn Layout.shows(self, area: Area) -> Bool {
  area.low.x >= 0
    and area.low.y >= 0
    and area.high.x <= @window.x
    and area.high.y <= @window.y
    and not @words().any(cover => cover.overlaps(area))
}

fn Layout.fits(self) -> Bool {
  words = @words()
  @has_room_for_words() and not @sights().any(sight => words.any(cover => cover.overlaps(sight)))
}

// The room that's kept for the words and the buttons.
pub fn Layout.words(self) -> List<Area> {
  [@masthead(), @toolbar(), @guide_with_message(), @postcard()]
}

// What they must leave in sight. That takes in the straight routes round the ring, since a route
// with the shortest delay has no bend to dodge them by.
fn Layout.sights(self) -> List<Area> {
  ring = all_clubs.filter_map(club => Pair.of_clubs(club, (club + 1) % club_count))
  all_clubs.flat_map(club => [@club(club), @club_label(club), @held_cards(club)])
    + ring.flat_map(ends => @bags_on(Route { ends }))
}

// Whether the words are clear of each other, and of each club's mailbox, boards and label.
fn Layout.has_room_for_words(self) -> Bool {
  if @is_slim() and @wording.has_subtitle { return false }
  if @chart.is_upright and @wording.has_every_suggestion { return false }
  var taken = List<Area>()
  for words in [@masthead(), @toolbar(), @guide(), @postcard()] {
    if taken.any(other => other.overlaps(words)) { return false }
    taken.push(words)
  }

  all_clubs.all(club => {
    (island, label) = (@club(club), @club_label(club))
    label.low.x >= 0
      and label.high.y <= @window.y
      and not taken.any(words => words.overlaps(island) or words.overlaps(label))
  })
}

// A slim window has a smaller title and buttons, and a low one has smaller margins.
pub fn Layout.is_slim(self) -> Bool { @chart.is_upright or @window.x < 620 }

pub fn Layout.is_low(self) -> Bool { @window.y <= 450 }

// In a small window that isn't upright, long counts take two lines.
pub fn Layout.wraps_counts(self) -> Bool { @is_low() or (@is_slim() and not @chart.is_upright) }

// Type grows and shrinks with the window, within reason.
pub fn Layout.label_type(self) -> F32 { (min(@window.x, @window.y) * 0.016).clamp(10, 16) }

pub fn Layout.delay_type(self) -> F32 { (min(@window.x, @window.y) * 0.014).clamp(9, 14) }

pub fn Layout.tally_type(self) -> F32 { (min(@window.x, @window.y) * 0.03).clamp(14, 32) }

pub fn Layout.guide_type(self) -> F32 {
  if @chart.is_upright { (@window.y * 0.014).clamp(12, 16) } else { @corner_type() }
}

pub fn Layout.postcard_type(self) -> F32 {
  if @chart.is_upright {
    min(@window.y * 0.013, @window.x / 25).clamp(10, 15)
  } else {
    @corner_type()
  }
}

fn Layout.corner_type(self) -> F32 { min(@window.y * 0.0165, @window.x * 0.0105).clamp(10, 16) }

pub fn Layout.pixel_of(self, at: Vec2) -> Vec2 { @chart.to_window(at) * @window }

// How many pixels a unit of the chart takes.
pub fn Layout.scale(self) -> F32 { @window.y / @chart.size.y }

fn Layout.name_of(self, club: Club) -> Vec2 { @pixel_of(@chart.name_of(club)) }

pub fn Layout.club(self, club: Club) -> Area {
  Area(@name_of(club), club_size * @scale(), vec2(0.5, 1))
}

fn Layout.held_cards(self, club: Club) -> Area {
  @framed(@chart.mailbox(club) + orbit.top_left, @chart.mailbox(club) + orbit.bottom_right)
}

// The room for a route's buoy and bags, a short stretch at a time.
pub fn Layout.bags_on(self, route: Route) -> List<Area> {
  arc = @chart.arc(route)
  List.filled_by(24, at => {
    (from, to) = (arc.at(F32(at) / 24), arc.at(F32(at + 1) / 24))
    @framed(from.min(to) - widest_swerve, from.max(to) + widest_swerve)
  })
}

// The room for the frame, wherever it is between these corners on the chart. On a small chart its
// lines are up to a pixel thicker.
fn Layout.framed(self, low: Vec2, high: Vec2) -> Area {
  Area { low: @pixel_of(low - frame_reach) - 1, high: @pixel_of(high + frame_reach) + 1 }
}

fn Layout.tally(self, club: Club) -> Area {
  at = @pixel_of(@chart.tally_of(club))
  Area(at, vec2(5, 1.2) * @tally_type(), vec2(0.5, 0.5))
}

// This is the room for its name and its longest counts.
fn Layout.club_label(self, club: Club) -> Area {
  ems = if @wraps_counts() { vec2(8, 3.7) } else { vec2(11.8, 2.6) }
  Area(@name_of(club), ems * @label_type(), vec2(0.5, 0))
}

// This is as much of that room as these counts may take.
pub fn Layout.label_with(self, club: Club, counts: Counts) -> Area {
  ems = vec2(F32(counts.sum(count => "{count}".size)) * 0.54 + 2.2, 2.6)
  room = @club_label(club)
  width = ems.x * @label_type()
  if width > room.high.x - room.low.x {
    room
  } else {
    Area(@name_of(club), ems * @label_type(), vec2(0.5, 0))
  }
}

fn Layout.masthead(self) -> Area {
  height: F32 = if @wording.has_subtitle { 105 } else { 52 }
  Area { low: Vec2.zero(), high: vec2(if @is_slim() { @toolbar().low.x } else { 270 }, height) }
}

// This is its size on a touch screen, where the buttons are largest.
fn Layout.toolbar(self) -> Area {
  width = if @is_slim() { 7 * min(@window.x * 0.0875, 30.4) + 17.6 } else { 346 }
  size = vec2(width, if @is_slim() or @is_low() { 57 } else { 67 })
  Area(vec2(@window.x, 0), size, vec2(1, 0))
}

// It has the notice of a full mailbox too, which is 34 ems long.
fn Layout.guide(self) -> Area {
  em = @guide_type()
  if @chart.is_upright {
    lines = 1 + (34 * em / (@window.x - 26)).ceil()
    return Area(vec2(0, 57), vec2(@window.x, lines * 1.2 * em), Vec2.zero())
  }

  ems = if @wording.has_every_suggestion { vec2(22, 13.9) } else { vec2(14, 10) }
  Area(vec2(20, @window.y - 16), ems * em, vec2(0, 1))
}

// A passing message is 27 ems long. In a tall window it takes the place of a single line.
fn Layout.guide_with_message(self) -> Area {
  (room, em) = (@guide(), @guide_type())
  if not @chart.is_upright { return room }
  more_lines = (27 * em / (@window.x - 26)).ceil() - 1
  Area { ..room, high: room.high + vec2(0, more_lines * 1.2 * em) }
}

// The longest fate takes 58 ems, with what's lost at the ends of its lines.
fn Layout.postcard(self) -> Area {
  em = @postcard_type()
  width = if @chart.is_upright { min((@window.x - 16) / em, 36) } else { 21.5 }
  height = (if @wording.has_message { 8.9 } else { 7.1 }) + (58 / (width - 2.4)).ceil() * 1.3
  if @chart.is_upright {
    return Area(vec2(@window.x / 2, @window.y - 8), vec2(width, height) * em, vec2(0.5, 1))
  }

  // It's tilted here, and its counts may widen it.
  margin: F32 = if @is_low() { 8 } else { 16 }
  Area(@window - margin, vec2(width + 1.5, height + 0.3) * em, vec2(1, 1))
}
