// Lights the ground, and moves the water.
import graphics { Texture }
import shading { Rgb, Vec2, clamp, noise, rgb, smoothstep, vec2 }
import ./channels
import ./sky { Sky }

pub const deep_water = rgb(0.008, 0.045, 0.085)

pub fn color_at(at: Vec2, colors: Texture, relief: Texture, traces: Texture, sky: Sky) -> Rgb {
  (ground, land) = (colors.sample(sky.uv(at)), relief.sample(sky.uv(at)).g)
  water = water_at(at, sky)
  channels.cut_into(ground.rgb(), water, at, traces, sky)
    .mix(ground.rgb(), land)
    .mix(water, ground.a)
}

// Some of the night's lights are scattered by the air, so they show over dark water too.
pub fn light(color: Rgb, at: Vec2, relief: Texture, lamplight: Texture, sky: Sky) -> Rgb {
  (lamps, aurora) = (lamplight.sample(sky.uv(at)).rgb(), sky.aurora(at))
  color * (daylight_at(at, relief, sky) + lamps / (1 + lamps.r * 0.8) + aurora)
    + lamps * 0.025
    + aurora * 0.12
}

// `relief` has the ground's height in its red channel.
fn daylight_at(at: Vec2, relief: Texture, sky: Sky) -> Rgb {
  height = relief.sample(sky.uv(at)).r
  near = max(sky.pixel, 0.04)
  slope = (height - relief.sample(sky.uv(at + sky.sunward * near)).r) / near
  var sunlit = clamp(1 + slope * sky.shadow_length * 0.8, 0, 1.25)
  for k in 1..=4 {
    reach = F32(k) * 0.13
    rise = relief.sample(sky.uv(at + sky.sunward * reach)).r - height
    sunlit *= smoothstep(0.05, -0.01, rise - reach / sky.shadow_length)
  }

  sky.ambient + sky.sunlight * sunlit
}

fn water_at(at: Vec2, sky: Sky) -> Rgb {
  swell = noise(at * vec2(0.35, 0.2) - vec2(sky.seconds * 0.1, 0))
  slant = at.rotate(vec2(0.94, 0.34))
  ripples = noise(slant * vec2(1.6, 5) + vec2(swell * 2, sky.seconds * 0.5))
    * noise(slant * vec2(2.3, 3.7) - vec2(sky.seconds * 0.4, swell * 3))
  deep_water * (0.8 + swell * 0.45 + ripples * 0.5)
    + rgb(0.04, 0.08, 0.1) * smoothstep(0.5, 0.8, ripples)
}
