// The last passes, which make whatever is brighter than white spill its light around it.
import graphics { Frame, Texture }
import shading { Rgb, Vec2, black, exp, smoothstep, transparent, vec2 }

const glow_height = 200
const blur_taps = 6

pub fn finish(take frame: Frame, scene: Texture) {
  width = (glow_height * frame.width / frame.height).clamp(1, 1200)
  texel = vec2(1 / F32(width), 1 / F32(glow_height))
  bright = frame.render_to_texture(width, glow_height, transparent, (edit pass) => {
    pass.fill(pixel => {
      var sum = black
      for corner in [vec2(-1, -1), vec2(1, -1), vec2(-1, 1), vec2(1, 1)] {
        sum += excess(pixel.sample(scene, pixel.uv + corner * texel * 0.25).rgb())
      }

      sum / 4
    })
  })

  across = blurred(edit frame, bright, texel * vec2(1.5, 0))
  glow = blurred(edit frame, across, texel * vec2(0, 1.5))
  frame.render_to_screen(black, (edit pass) => {
    pass.fill(pixel => {
      vignette = 1.06 - (pixel.uv - 0.5).length_squared() * 0.45
      overexposed(
        pixel.sample(scene, pixel.uv).rgb() * vignette + pixel.sample(glow, pixel.uv).rgb()
      )
    })
  })
}

fn brightest(color: Rgb) -> F32 { max(color.r, max(color.g, color.b)) }

fn excess(color: Rgb) -> Rgb { color * smoothstep(0.9, 1.8, brightest(color)) }

fn blurred(edit frame: Frame, source: Texture, stride: Vec2) -> Texture {
  frame.render_to_texture(source.width, source.height, transparent, (edit pass) => {
    pass.fill(pixel => {
      var sum = black
      for tap in 0..blur_taps * 2 + 1 {
        distance = F32(tap) - blur_taps
        sum += pixel.sample(source, pixel.uv + stride * distance).rgb()
          * exp(distance * distance * -0.1)
      }

      sum * 0.17
    })
  })
}

// A color that's too bright keeps its hue at first, and only then pales toward white.
fn overexposed(color: Rgb) -> Rgb {
  peak = max(brightest(color), 1)
  (color / peak).mix(shading.white, smoothstep(1, 7, peak))
}
