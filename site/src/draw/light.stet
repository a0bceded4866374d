// The light over the archipelago, which goes from dusk through night to dawn. It's never broad day,
// so that the threads and the sparks always show.
import math { tau }
import shading { Rgb, rgb, smoothstep }

const night_seconds = 240.0

pub const paper = rgb(0.86, 0.79, 0.62)
pub const ink = rgb(0.012, 0.016, 0.04)
pub const lamplight = rgb(1, 0.62, 0.22)

// `time` starts again now and then, since an F32 can't keep a long one exactly. `pixel_size` is in
// the chart's units. `sky` lights the land, and `horizon` is what the waves reflect.
pub data Light { time: F32, pixel_size: F32, night: F32, sky: Rgb, horizon: Rgb, water: Rgb }

pub fn Light.new(time: F64, pixel_size: F32) -> Light {
  hour = F32(time % night_seconds / night_seconds)
  night = smoothstep(0.7, -0.6, (hour * tau).cos())
  dawn = smoothstep(0.3, -0.3, (hour * tau).sin())
  Light {
    time: F32(time % (night_seconds * 15)),
    pixel_size,
    night,
    sky: rgb(0.8, 0.66, 0.62).mix(rgb(0.3, 0.4, 0.68), night),
    horizon: rgb(0.9, 0.16, 0.3).mix(rgb(1.1, 0.36, 0.16), dawn).mix(rgb(0.1, 0.17, 0.55), night),
    water: rgb(0.003, 0.014, 0.048).mix(rgb(0.002, 0.005, 0.024), night),
  }
}
