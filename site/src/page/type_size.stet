// The size of each kind of type, in pixels. It grows and shrinks with the window, within reason.
import ./layout { Layout }

pub fn label(layout: Layout) -> F32 { (shorter_side(layout) * 0.016).clamp(10, 16) }

pub fn delay(layout: Layout) -> F32 { (shorter_side(layout) * 0.014).clamp(9, 14) }

pub fn tally(layout: Layout) -> F32 { (shorter_side(layout) * 0.03).clamp(14, 32) }

pub fn guide(layout: Layout) -> F32 {
  if not layout.chart.is_upright { return in_corner(layout) }
  (layout.window.y * 0.014).clamp(12, 16)
}

pub fn postcard(layout: Layout) -> F32 {
  if not layout.chart.is_upright { return in_corner(layout) }
  min(layout.window.y * 0.013, layout.window.x / 25).clamp(10, 15)
}

// Unless the window is upright, the guide and the postcard are in its bottom corners.
fn in_corner(layout: Layout) -> F32 {
  min(layout.window.y * 0.0165, layout.window.x * 0.0105).clamp(10, 16)
}

fn shorter_side(layout: Layout) -> F32 { min(layout.window.x, layout.window.y) }
