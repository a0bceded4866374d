// Card numbers, in the straight strokes of a postal code.
import shading { Vec2, floor, vec2 }
import ./shapes { line }

const most_digits = 3
const digit_width: F32 = 1.75

// A digit is one unit wide and two high, and each bit of its pattern turns on one of these strokes.
const strokes: [(Vec2, Vec2); 9] = [
  (vec2(-0.5, -1), vec2(0.5, -1)),
  (vec2(0.5, -1), vec2(0.5, 0)),
  (vec2(0.5, 0), vec2(0.5, 1)),
  (vec2(-0.5, 1), vec2(0.5, 1)),
  (vec2(-0.5, 0), vec2(-0.5, 1)),
  (vec2(-0.5, -1), vec2(-0.5, 0)),
  (vec2(-0.5, 0), vec2(0.5, 0)),
  (vec2(0.05, -1), vec2(0.05, 1)),
  (vec2(0.5, -1), vec2(-0.2, 1)),
]

const patterns: [u32; 10] = [0x3f, 0x80, 0x5b, 0x4f, 0x66, 0x6d, 0x7d, 0x101, 0x7f, 0x6f]

// `packed` has nine bits for each digit, with the leftmost lowest.
pub data Numeral { packed: u32, digits: F32 }

// There's only room for a number's last three digits.
pub fn Numeral.new(number: Int) -> Numeral {
  var packed: u32 = 0, digits = 0, rest = number.abs()
  while digits == 0 or (rest > 0 and digits < most_digits) {
    packed = (packed << 9) | patterns[rest % 10]
    (digits, rest) = (digits + 1, rest / 10)
  }

  Numeral { packed, digits: F32(digits) }
}

// The distance to its strokes, if it's centered on the origin and is `height` high. Three digits
// are squeezed into the width of two.
pub fn Numeral.distance(self, at: Vec2, height: F32) -> F32 {
  scale = height / 2 * min(2.3 / @digits, 1)
  place = at.x / scale / digit_width + @digits / 2
  digit = shading.clamp(floor(place), 0, @digits - 1)
  pattern = if digit < 1 { @packed } else if digit < 2 { @packed >> 9 } else { @packed >> 18 }
  in_digit = vec2((place - digit - 0.5) * digit_width, at.y / scale)
  var nearest: F32 = 99
  for bit, (from, to) in strokes {
    if ((pattern >> bit) & 1) == 1 { nearest = min(nearest, line(in_digit, from, to, 0.2)) }
  }

  nearest * scale
}
