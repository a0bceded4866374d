// The sea and the islands, drawn like a chart that's been cut from layers of paper.
import graphics { RenderPass }
import math { tau }
import shading { Rgb, Vec2, abs, exp, floor, fract, noise, rgb, saturate, sin, smoothstep, vec2 }
import ../rules/clubs { all_clubs, club_count }
import ../world/chart { Chart }
import ./light { Light }
import ./shapes { coverage }

const cliff_height: F32 = 6
const shelf_width: F32 = 24

pub fn draw(edit pass: RenderPass, chart: Chart, light: Light) {
  var islands = [Vec2.zero(); club_count]
  for club in all_clubs { islands[club] = chart.mailbox(club) + vec2(0, 6) }
  pass.fill(pixel => {
    at = pixel.position_2d()
    shore = distance_to_land(at, islands)
    sea = water(at, pixel.uv, shore, light)
    if shore > 2 * cliff_height { return sea }
    land(sea, at, shore, distance_to_land(at + vec2(0, cliff_height), islands), light)
  })
}

fn distance_to_land(at: Vec2, islands: [Vec2; club_count]) -> F32 {
  // The islands blend into each other far out, so that the shelves round them join smoothly.
  var nearness: F32 = 0
  for island in islands {
    nearness += exp(((at - island) * vec2(0.6, 1)).length() / -30)
  }

  open_water = shading.ln(nearness + 1e-20) * -30 - 44
  roughness = 16 + saturate(open_water / 120) * 70
  open_water + (noise(at * 0.013 + 40) - 0.5) * roughness + (noise(at * 0.055) - 0.5) * 9
}

fn water(at: Vec2, uv: Vec2, shore: F32, light: Light) -> Rgb {
  // Each shelf is a little darker than the one inside it, which casts a shadow on it.
  depth = min(max(shore, 0) / shelf_width, 4.99)
  shelf = floor(depth) + smoothstep(1 - light.pixel_size / shelf_width, 1, fract(depth))
  shadow = 1 - 0.22 * smoothstep(0.3, 0, fract(depth)) * (1 - fract(shelf))
  shallows = rgb(0.004, 0.1, 0.15) * light.sky * exp(shelf * -0.75)

  // The sky's glow lies across one corner, and glints on the swell. The shallows don't reflect it.
  swell = noise(at * vec2(0.016, 0.2) + vec2(light.time * 0.05, light.time * 0.3))
  glow = exp(((uv - vec2(1, -0.05)) * vec2(1, 0.8)).length_squared() * -5)
  glint = smoothstep(0.85, 0.92, swell + glow * 0.3)
  reflected = light.horizon * (glow * (0.11 + 0.13 * glint) * (0.25 + shelf * 0.15))

  marks = wavelets(at, light) * smoothstep(30, 70, shore) * (0.05 + glow * 0.3)
  engraving = compass(at + vec2(0, 10), light.pixel_size) * smoothstep(10, 90, shore) * 0.035
  (light.water + shallows) * shadow
    + reflected
    + (light.sky * rgb(0.5, 0.8, 1)) * (marks + engraving + surf(at, shore, light))
}

// Lines of foam that roll in to each beach.
fn surf(at: Vec2, shore: F32, light: Light) -> F32 {
  crest = abs(fract(shore / 11 + light.time * 0.16) - 0.5) * 11 - 0.5
  broken = smoothstep(0.3, 0.6, noise(at * 0.04 + light.time * 0.1))
  coverage(crest, light.pixel_size) * broken * smoothstep(24, 0, shore) * 0.3
    + coverage(shore - 1.5, light.pixel_size) * 0.3
}

// A mapmaker's little waves, each of which swells and fades in its own square of the sea.
fn wavelets(at: Vec2, light: Light) -> F32 {
  size = vec2(74, 40)
  square = (at / size).map(floor)
  luck = noise(square * 17 + 5)
  inside = at - (square + vec2(0.25 + luck * 0.5, 0.25 + fract(luck * 9) * 0.5)) * size
  phase = light.time * 0.45 + luck * 40
  crest = abs(inside.y - abs(sin(inside.x * 0.3 + phase * 0.5)) * 2.6) - 0.5
  coverage(crest, light.pixel_size) * smoothstep(16, 7, abs(inside.x)) * saturate(sin(phase))
}

// A compass rose, with the rhumb lines that run out from it.
fn compass(at: Vec2, pixel_size: F32) -> F32 {
  (radius, turn) = (at.length(), at.y.atan2(at.x + 1e-6) / tau)
  from_rhumb = abs(fract(turn * 16 + 0.5) - 0.5) / 16 * tau * radius
  rhumbs = coverage(from_rhumb - 0.3, pixel_size) * smoothstep(84, 86, radius) * 0.35
  rings = coverage(min(abs(radius - 84), abs(radius - 76)) - 0.45, pixel_size)
  ticks =
    coverage(max(abs(fract(turn * 64 + 0.5) - 0.5) * 8 - 0.4, abs(radius - 80) - 4), pixel_size)
  long_points = point(turn * 4, radius, 112, pixel_size)
  short_points = point(turn * 4 + 0.5, radius, 64, pixel_size)
  max(max(rhumbs, max(rings, ticks)), if long_points > 0 { long_points } else { short_points })
}

// Four of the rose's points, each of which is light on one side and dark on the other.
fn point(quarters: F32, radius: F32, length: F32, pixel_size: F32) -> F32 {
  off_axis = shading.direction((fract(quarters + 0.5) - 0.5) * tau / 4) * radius
  outline = abs(off_axis.y) - (length - off_axis.x) * 0.13
  coverage(outline, pixel_size) * (0.25 + 0.75 * coverage(off_axis.y, pixel_size))
}

// `top` is the distance to the edge of the cliff's top, which stands a little above the shore.
fn land(sea: Rgb, at: Vec2, shore: F32, top: F32, light: Light) -> Rgb {
  rock = rgb(0.13, 0.085, 0.075) * (0.6 + noise(at * vec2(0.4, 0.05)) * 0.7)
  meadow = noise(at * vec2(0.04, 0.07) + 9) * 14
  layers = [
    (shore, rock),
    (top, rgb(0.42, 0.33, 0.2)),
    (top + 4.5, rgb(0.045, 0.13, 0.085)),
    (top + 9 + meadow, rgb(0.065, 0.175, 0.095)),
  ]

  var color = sea
  for (edge, ground) in layers {
    color = color.mix(ground * light.sky, coverage(edge, light.pixel_size))
  }

  color
}
