// The shapes that everything is cut from. Each gives the distance from a point to its outline,
// which is negative inside it.
import shading { Rgb, Rgba, Vec2, saturate, transparent, vec2 }

pub fn circle(at: Vec2, radius: F32) -> F32 { at.length() - radius }

// This is exact on the outline, and close enough near it.
pub fn ellipse(at: Vec2, radii: Vec2) -> F32 {
  scaled = max((at / radii).length(), 0.001)
  (scaled - 1) * scaled / max((at / (radii * radii)).length(), 0.001 / min(radii.x, radii.y))
}

pub fn box(at: Vec2, half_size: Vec2, rounding: F32) -> F32 {
  beyond = at.abs() - half_size + rounding
  beyond.max(Vec2.zero()).length() + min(max(beyond.x, beyond.y), 0) - rounding
}

pub fn line(at: Vec2, from: Vec2, to: Vec2, radius: F32) -> F32 {
  along = saturate((at - from).dot(to - from) / max((to - from).length_squared(), 0.0001))
  (at - from.mix(to, along)).length() - radius
}

// A triangle whose tip is at the origin, and that widens downward.
pub fn gable(at: Vec2, half_width: F32, height: F32) -> F32 {
  side = vec2(height, -half_width).normalize_or_zero()
  max(vec2(at.x.abs(), at.y).dot(side), at.y - height)
}

// How much of a pixel a shape covers.
pub fn coverage(distance: F32, pixel_size: F32) -> F32 { saturate(0.5 - distance / pixel_size) }

// Layers of paint on one pixel. `color` is premultiplied, and so has to be drawn with that blend.
pub data Paint { pixel_size: F32, color: Rgba = transparent }

pub fn Paint.fill(edit self, distance: F32, color: Rgb, opacity: F32 = 1) {
  @color = @color.mix(color.opaque(), coverage(distance, @pixel_size) * opacity)
}

// Adds light, which hides nothing.
pub fn Paint.shine(edit self, light: Rgb) { @color += light.with_alpha(0) }
