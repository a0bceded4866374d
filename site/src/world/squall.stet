// A squall, which wanders over the routes and all but stops the bags that it catches.
import math { tau }
import shading { Vec2, direction, mix, modulo, sin, smoothstep, vec2 }
import ./chart { Chart }

pub const radius: F32 = 78
pub const cloud_height: F32 = 58
const slowest_pace: F32 = 0.05

// `spot` is a share of the chart's radius, so the squall keeps its place when the window changes.
// It drifts toward a point that tours the ring, and `tour` is the angle which that has reached.
pub data Squall { spot: Vec2 = vec2(0.3, 0.75), tour: F32 = 1.2, is_held: Bool = false }

pub fn Squall.place(self, chart: Chart) -> Vec2 { @spot * chart.radius }

pub fn Squall.drag_by(edit self, distance: Vec2, chart: Chart) { @spot += distance / chart.radius }

// A push moves it one step, but not out of view.
pub fn Squall.push(edit self, toward: Vec2, chart: Chart) {
  margin = vec2(90, 130)
  (low, high) = (chart.from_window(vec2(0, 0)) + margin, chart.from_window(vec2(1, 1)) - margin)
  @spot = (@place(chart) + toward * 30).min(high).max(low) / chart.radius
}

pub fn Squall.step(edit self, seconds: F32) {
  if @is_held { return }
  @tour = modulo(@tour + seconds * 0.045, tau * 2)
  goal = direction(@tour) * (0.66 + 0.24 * sin(@tour * 3.5))
  @spot += (goal - @spot) * (seconds * 0.04 / max((goal - @spot).length(), 0.1))
}

// How fast a bag goes here, as a share of its usual speed.
pub fn Squall.pace_at(self, at: Vec2, chart: Chart) -> F32 {
  // It never stops a bag, wherever it's dragged.
  claim 0.049 <= result <= 1.001

  mix(slowest_pace, 1, smoothstep(radius * 0.7, radius * 1.1, (at - @place(chart)).length()))
}
