// The breakers' channels. They're black water at first, skin over, turn gray, and end as pale
// seams.
import graphics { Texture }
import shading { Quad, Rgb, Rgba, Vec2, mix, rgb, rgba, saturate, smoothstep }
import ../rules/passage { Leg }
import ../rules/weather { Weather, centimeter }
import ./shapes { along_line, coverage, shard_at }
import ./sky { Sky }
import ./track

const reach: F32 = 0.85
const crushed_ice = rgb(0.82, 0.93, 0.99)

// Ice this thick looks the same as any that's thicker.
const healed_centimeters: F32 = 80

// Snow dulls a seam while it heals, and it then stays this plain for the rest of the winter.
const faintest_seam: F32 = 0.8

// A point of a lane. `frost` is the centimeters that the winter has frozen by the time it's cut.
pub data LanePoint { at: Vec2, minutes: F32, frost: F32 }
pub data Stroke { from: LanePoint, to: LanePoint }

pub fn frost_by(weather: Weather, minutes: F32) -> F32 {
  F32(weather.growth(0, minutes.to_int_clamped(0, 1_000_000))) / centimeter
}

pub fn strokes_along(legs: [Leg], weather: Weather) -> List<Stroke> {
  var strokes = List<Stroke>()
  for k in 0..legs.size {
    middle = lane_point(legs, k, 0.5, weather)
    strokes.push(Stroke { from: lane_point(legs, k, 0, weather), to: middle })
    strokes.push(Stroke { from: middle, to: lane_point(legs, k, 1, weather) })
  }

  strokes
}

fn lane_point(legs: [Leg], k: Int, part: F32, weather: Weather) -> LanePoint {
  minutes = mix(F32(legs[k].depart), F32(legs[k].arrive), part)
  LanePoint { at: track.point(legs, F32(k) + part), minutes, frost: frost_by(weather, minutes) }
}

pub fn Stroke.quad(self) -> Quad { Quad.stroke(@from.at, @to.at, reach) }

// Strokes are blended by keeping the greatest of each channel. Red is nearness to the middle of a
// lane, green is how thin its ice is, and blue is how plain its seam is.
pub fn Stroke.trace(self, at: Vec2, minutes: F32, frost: F32) -> Rgba? {
  if minutes <= @from.minutes { return none }
  cut_so_far = (minutes - @from.minutes) / (@to.minutes - @from.minutes)
  along = min(along_line(at, @from.at, @to.at), cut_so_far)
  distance = (at - @from.at.mix(@to.at, along)).length()
  grown = max(frost - mix(@from.frost, @to.frost, along), 0)
  thinness =
    saturate(1 - grown / healed_centimeters) * smoothstep(0.56, 0.47, distance + grown * 0.002)
  rgba(
    saturate(1 - distance / reach),
    thinness,
    smoothstep(0.8, 0.6, distance) * max(1 / (1 + grown / 260), faintest_seam),
    1,
  )
}

// The color of the sea once its channels are cut. `traces` is the texture of all the strokes.
pub fn cut_into(pack: Rgb, water: Rgb, at: Vec2, traces: Texture, sky: Sky) -> Rgb {
  if traces.sample(sky.uv(at)).r <= 0 { return pack }

  // Each piece of brash is mostly in the channel or out of it, which makes the banks jagged.
  piece = shard_at(at * 5.5)
  trace = traces.sample(sky.uv(at.mix(piece.center / 5.5, 0.7)))
  centimeters = (1 - trace.g) * healed_centimeters
  off_center = (1 - trace.r) * reach

  // The breaker sweeps the middle clear, and the brash drifts back in behind it.
  swept = smoothstep(0.6, 0.1, off_center) * smoothstep(45, 0, centimeters)
  brash = coverage(
    (0.03 + swept * 0.2 + piece.luck.x * (0.15 + swept * 0.6) - piece.margin) / 5.5,
    sky.pixel * 0.7,
  )
  banks = smoothstep(0.66, 0.5, off_center)
    * (0.5 + smoothstep(0.2, 0.45, off_center) * 0.3 + brash * 0.2)
  seam = pack.mix(crushed_ice * (0.94 + piece.luck.y * 0.12), trace.b * banks)
  water
    .mix(rgb(0.03, 0.15, 0.22), smoothstep(7, 15, centimeters))
    .mix(rgb(0.15, 0.36, 0.47), smoothstep(20, 30, centimeters))
    .mix(seam, max(brash * 0.75, smoothstep(38, 60, centimeters)))
}
