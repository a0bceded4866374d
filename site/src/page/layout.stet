// How the words and the chart share a window. fitting.stet finds one, by setting the room for the
// words (rooms.stet) against what has to stay in sight (sights.stet).
import shading { Vec2 }
import ../world/chart { Chart }

// The words give way in this order.
pub table Wording | has_subtitle: Bool | has_every_suggestion: Bool | has_message: Bool {
  everything      | true               | true                       | true
  no_subtitle     | false              | true                       | true
  one_suggestion  | false              | false                      | true
  least           | false              | false                      | false
}

// `window` is its size in pixels.
pub data Layout { window: Vec2, chart: Chart, wording: Wording }

// A slim window has a smaller title and buttons, and a low one has smaller margins.
pub fn Layout.is_slim(self) -> Bool { @chart.is_upright or @window.x < 620 }

pub fn Layout.is_low(self) -> Bool { @window.y <= 450 }

// In a small window that isn't upright, long counts take two lines.
pub fn Layout.wraps_counts(self) -> Bool { @is_low() or (@is_slim() and not @chart.is_upright) }

pub fn Layout.pixel_of(self, at: Vec2) -> Vec2 { @chart.to_window(at) * @window }

// How many pixels a unit of the chart takes.
pub fn Layout.scale(self) -> F32 { @window.y / @chart.size.y }
