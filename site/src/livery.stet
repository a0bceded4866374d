// Each club's name and color, which the picture and the page's text share.
import shading { Rgb, srgb }
import ./rules/clubs { Club, club_count }

const names: [Text; club_count] = ["Amber", "Beryl", "Coral", "Delft", "Erica", "Frost"]
const hex_colors: [u32; club_count] = [0xffbe3d, 0x4be39b, 0xff6a5c, 0x5f9dff, 0xe383ff, 0xb4f1ff]
const colors: List<Rgb> = hex_colors.map(hex => srgb(hex))

pub fn name(club: Club) -> Str { names[club] }

pub fn color(club: Club) -> Rgb { colors[club] }

// Its red, green and blue from 0 to 255, as CSS has them.
pub fn channels(club: Club) -> (Int, Int, Int) {
  hex = Int(hex_colors[club])
  (hex >> 16, (hex >> 8) & 255, hex & 255)
}
