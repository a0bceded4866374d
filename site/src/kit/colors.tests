// What a color in the picture means.
import shading { vec3 }
import test_tabs { TestColor }
import ../rules/clubs { Club, all_clubs }

// The clubs' colors are written out again here, so that a mix-up in the page's own would show.
const hues = [
  (255, 190, 61), (75, 227, 155), (255, 106, 92), (95, 157, 255), (227, 131, 255), (180, 241, 255),
]

pub fn brightness(color: TestColor) -> Int { max(color.r, max(color.g, color.b)) }

// The club whose color this is most like, however bright it is. It's none for anything dark.
pub fn owner(color: TestColor) -> Club? {
  if brightness(color) < 120 { return none }
  seen = vec3(F32(color.r), F32(color.g), F32(color.b)).normalize_or_zero()
  all_clubs.max_by(club => {
    (r, g, b) = hues[club]
    seen.dot(vec3(F32(r), F32(g), F32(b)).normalize_or_zero())
  })
}
