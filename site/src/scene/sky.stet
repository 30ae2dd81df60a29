// The light of a short winter day, and of a moonlit night. Everything is colored by the same sky.
import math { tau }
import shading { Camera2d, Rgb, Vec2, cos, direction, noise, rgb, sin, smoothstep, vec2 }
import ../play/winter

// `sunward` points to the sun, or to the moon, and `shadow_length` is for something 1.0 high.
// `seconds` moves the waves and the snow even while the game's `minutes` are paused, and `pixel` is
// the size of one in the world's units.
pub data Sky {
  camera: Camera2d,
  pixel: F32,
  seconds: F32,
  minutes: F32,
  night: F32,
  ambient: Rgb,
  sunlight: Rgb,
  sunward: Vec2,
  shadow_length: F32,
}

pub fn Sky.new(camera: Camera2d, pixel: F32, seconds: F32, minutes: F32) -> Sky {
  from_noon = (minutes / 60 + F32(winter.first_hour) - 12.5) / 24 * tau
  height = cos(from_noon) + 0.25
  (day, night) = (smoothstep(0.1, 1.1, height), smoothstep(0.15, -0.35, height))
  Sky {
    camera,
    pixel,
    seconds,
    minutes,
    night,
    ambient: rgb(0.3, 0.29, 0.52)
      .mix(rgb(0.46, 0.57, 0.74), day)
      .mix(rgb(0.045, 0.08, 0.19), night),
    sunlight: rgb(0.62, 0.27, 0.1).mix(rgb(0.5, 0.39, 0.24), day).mix(rgb(0.06, 0.09, 0.12), night),
    sunward: direction(-2.2 + sin(from_noon) * 0.9),
    shadow_length: 3.2 - day * 1.2,
  }
}

// Where a point of the world is in a texture that covers the window.
pub fn Sky.uv(self, at: Vec2) -> Vec2 { (at - @camera.top_left) / @camera.size }

// The northern lights, as they fall on the snow in slow curtains.
pub fn Sky.aurora(self, at: Vec2) -> Rgb {
  fold = at.y + at.x * 0.25 - 8 - noise(vec2(at.x * 0.06 + @seconds * 0.03, @seconds * 0.05)) * 30
  rays = 0.45 + 0.55 * noise(vec2((at.x - at.y * 0.3) * 0.55 + @seconds * 0.35, @seconds * 0.2))
  green = smoothstep(2.5, -0.5, fold) * smoothstep(-11, 0, fold)
  violet = smoothstep(-2, -9, fold) * smoothstep(-20, -8, fold)
  (rgb(0.005, 0.16, 0.07) * green + rgb(0.06, 0.005, 0.08) * violet) * (rays * @night)
}

// The light on something that stands in the open. It's kept up at night, so that ships stay plain.
pub fn Sky.on_deck(self) -> Rgb { @ambient + @sunlight + rgb(0.52, 0.42, 0.28) * @night }

// Windows are dark by day, and glow after dusk.
pub fn Sky.window(self) -> Rgb {
  rgb(0.02, 0.04, 0.07).mix(rgb(1.6, 1.0, 0.3), smoothstep(0, 0.5, @night))
}
