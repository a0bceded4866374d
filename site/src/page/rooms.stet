// The room that's kept for each block of words, in pixels. It's enough for the most that the block
// can say, so that only the window's size decides the layout. Each figure is added up from the
// style sheet that's named, and most have a little to spare. covering.tests measures the real
// words.
import shading { Vec2, vec2 }
import ./area { Area }
import ./layout { Layout }
import ./type_size

// In an upright window, a passing message can take more lines than the suggestion that it replaces.
pub fn for_words(layout: Layout, with_message: Bool = true) -> List<Area> {
  guide_room = if with_message { guide_with_message(layout) } else { guide(layout) }
  [masthead(layout), toolbar(layout), guide_room, postcard(layout)]
}

// Whether all of the area is in the window, and none under any words.
pub fn leave_clear(layout: Layout, area: Area) -> Bool {
  area.low.x >= 0
    and area.low.y >= 0
    and area.high.x <= layout.window.x
    and area.high.y <= layout.window.y
    and not for_words(layout).any(cover => cover.overlaps(area))
}

// From style.css. It's 20 from the left and 250 wide, or in a slim window reaches to the buttons.
fn masthead(layout: Layout) -> Area {
  right = if layout.is_slim() { toolbar(layout).low.x } else { 20 + 250 }

  // The title ends 44.5 down, or 49 in a slim window. A subtitle adds 5.6, and up to 3 lines of 18.
  bottom: F32 = if layout.wording.has_subtitle { 105 } else { 52 }
  Area { low: Vec2.zero(), high: vec2(right, bottom) }
}

// From style.css. On a touch screen, where they're largest, the buttons are 44 square, and the
// panel's padding and border add 8 each way.
const button_count = 7
const panel_size = 44 + 8

// A slim or low window has the panel 5 from its top.
const top_bar_height = 5 + panel_size

fn toolbar(layout: Layout) -> Area {
  width = if layout.is_slim() {
    // A button's width is `--button`. The rest is the panel's 8, a margin of 8, and 1.6 to spare.
    button_count * min(layout.window.x * 0.0875, 30.4) + 17.6
  } else {
    // Here the buttons are 2 apart, the margin is 16, and there's 2 to spare.
    button_count * 44 + (button_count - 1) * 2 + 8 + 16 + 2
  }

  // Any other window has the panel 14.4 from its top, which is rounded up.
  height: F32 = if layout.is_slim() or layout.is_low() { top_bar_height } else { 15 + panel_size }
  Area(vec2(layout.window.x, 0), vec2(width, height), vec2(1, 0))
}

// These are the lengths of the longest sentences, in ems of the Liberation fonts. The fate's takes
// in what's lost at the ends of its lines.
const notice_length = 34
const message_length = 27
const fate_length = 58

// From guide.css. In an upright window, it has a margin of 13 on each side and lines of 1.2 ems.
const upright_margins = 2 * 13
const upright_line = 1.2

// It has the suggestions, the notice of a full mailbox, and the longest cascade unless it's
// upright.
fn guide(layout: Layout) -> Area {
  em = type_size.guide(layout)
  if layout.chart.is_upright {
    lines = 1 + upright_lines(layout, notice_length)
    size = vec2(layout.window.x, lines * upright_line * em)
    return Area(vec2(0, top_bar_height), size, Vec2.zero())
  }

  // The widths are its `max-width`s. With lines of 1.43 ems and the margins between them, the
  // notice takes 3.4, five suggestions 8.4 and the longest cascade 1.8. In the narrow one the
  // notice takes three lines, which is 4.8, and a suggestion two, which is 3.3.
  ems = if layout.wording.has_every_suggestion { vec2(22, 13.9) } else { vec2(14, 10) }

  // It's 20 from the left, and 16 from the bottom.
  Area(vec2(20, layout.window.y - 16), ems * em, vec2(0, 1))
}

fn guide_with_message(layout: Layout) -> Area {
  room = guide(layout)
  if not layout.chart.is_upright { return room }
  more_lines = upright_lines(layout, message_length) - 1
  Area { ..room, high: room.high + vec2(0, more_lines * upright_line * type_size.guide(layout)) }
}

fn upright_lines(layout: Layout, length: F32) -> F32 {
  (length * type_size.guide(layout) / (layout.window.x - upright_margins)).ceil()
}

// From postcard.css. The sizes are in ems, and the margins in pixels.
fn postcard(layout: Layout) -> Area {
  (window, em) = (layout.window, type_size.postcard(layout))

  // That's its `max-width` in an upright window, and its `min-width` in any other.
  width = if layout.chart.is_upright { min((window.x - 16) / em, 36) } else { 21.5 }

  // Its border and padding take 2 of its height, the heading 1.45, the counts 2.6 and the gaps 1.
  // The message adds 1.8 or so. They take 2.4 of the fate's width, whose lines are 1.3 high.
  above_fate: F32 = if layout.wording.has_message { 8.9 } else { 7.1 }
  height = above_fate + (fate_length / (width - 2.4)).ceil() * 1.3
  if layout.chart.is_upright {
    return Area(vec2(window.x / 2, window.y - 8), vec2(width, height) * em, vec2(0.5, 1))
  }

  // Its margin is `--margin`, in style.css. Long counts may widen it, and its tilt makes it taller.
  margin: F32 = if layout.is_low() { 8 } else { 16 }
  Area(window - margin, vec2(width + 1.5, height + 0.3) * em, vec2(1, 1))
}
