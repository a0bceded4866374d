// A rectangle in the window, in pixels.
import shading { Vec2, vec2 }

pub data Area { low: Vec2, high: Vec2 }

// `anchor` says which point of it is `at`, from (0, 0) for its top left to (1, 1).
pub fn Area.new(at: Vec2, size: Vec2, anchor: Vec2) -> Area {
  Area { low: at - size * anchor, high: at + size * (vec2(1, 1) - anchor) }
}

pub fn Area.overlaps(self, other: Area) -> Bool {
  @low.x < other.high.x
    and other.low.x < @high.x
    and @low.y < other.high.y
    and other.low.y < @high.y
}
