// The land, the pack ice and the open sea, as they are before any light falls or any lane is cut.
// This is the costly shader, so it's drawn into textures, and again only when the view moves.
import shading { Rgb, Vec2, abs, mix, noise, rgb, saturate, smoothstep, vec2 }
import ../play/chart
import ../play/terrain { lumps }
import ../rules/grid
import ./shapes { coverage, shard_at }

// `water` is how much of the pixel is open water, which `color` leaves out.
pub data Ground { color: Rgb, height: F32, water: F32 = 0, land: F32 = 0 }

pub const snow = rgb(0.86, 0.9, 0.93)
const bare_ice = rgb(0.25, 0.47, 0.6)
const dusted_ice = rgb(0.53, 0.68, 0.77)
const young_ice = rgb(0.1, 0.22, 0.3)
const rock = rgb(0.11, 0.125, 0.16)

const pools: List<Vec2> = chart.harbors.map(harbor => grid.center(harbor.cell))

pub fn ground_at(at: Vec2, drift: Vec2, pixel: F32) -> Ground {
  inland = terrain.inland(at) + (noise(at * 4) - 0.5) * 0.22
  share = coverage(-inland, pixel)
  if share == 1 { return land_at(at, inland) }
  sea = sea_at(at, inland, drift, pixel)
  Ground {
    color: sea.color.mix(rock, share),
    height: sea.height,
    water: sea.water * (1 - share),
    land: share,
  }
}

fn from_harbor(at: Vec2) -> F32 {
  var nearest: F32 = 99
  for pool in pools { nearest = min(nearest, (at - pool).length()) }
  nearest
}

// Snowy hills above a rocky shore.
fn land_at(at: Vec2, inland: F32) -> Ground {
  hills = smoothstep(0, 0.5, inland) * 0.07
    + smoothstep(0, 2, inland) * noise(at.rotate(vec2(0.3, 0.2))) * 0.6
  crags = lumps(at * 1.7)
  bare = smoothstep(0.05, -0.05, inland - 0.1 - (crags - 0.45) * 1.4)
  Ground { color: snow.mix(rock * (0.7 + crags), bare), height: hills + crags * 0.02, land: 1 }
}

// Toward open water, the pack gets thin and gray, and comes apart into loose floes.
fn sea_at(at: Vec2, inland: F32, drift: Vec2, pixel: F32) -> Ground {
  wobble = vec2(noise(at * 1.3), noise(at * 1.3 + 9)) - 0.5
  floe = shard_at(at * 1.15 + wobble * 0.5)
  depth = terrain.inside_pack(floe.center / 1.15, drift)
  gap = mix(0.3, -0.03, smoothstep(-2.6, 2.2, depth)) + smoothstep(0.5, -3.5, depth) * floe.luck.x
  from_pool = from_harbor(shard_at(at * 3.5).center / 3.5)
    - chart.pool_radius
    - 0.25
    - smoothstep(-3, 0, inland) * 0.45
    + wobble.x * 0.5
  frozen = coverage((gap - floe.margin) / 1.15, pixel) * smoothstep(-3.6, -3.4, depth)
    * saturate(from_pool * 9)

  pack = pack_at(at + wobble * 0.4, inland, drift)
  age = smoothstep(-3, 3.5, depth + floe.luck.y * 3 - 1) * smoothstep(-0.4, 0.45, from_pool)
  Ground {
    color: young_ice.mix(pack.color, 0.25 + age * 0.75),
    height: pack.height * frozen,
    water: 1 - frozen,
  }
}

// Old floes that have frozen together, with snow drifted across them and rubble along the ridges.
fn pack_at(at: Vec2, inland: F32, drift: Vec2) -> Ground {
  plate = shard_at((at + drift) * 0.27)
  downwind = (at + drift).rotate(vec2(0.94, 0.34)) * vec2(0.22, 1.0)
  drifts = lumps(downwind * 1.1)
  cover = smoothstep(
    0.15,
    0.75,
    drifts * 0.5
      + lumps((at + drift) * 0.12) * 0.5
      + (plate.luck.x - 0.4) * 0.3
      + smoothstep(-2.5, 0, inland) * 0.2,
  )
  crack = smoothstep(0.014, 0.002, plate.margin) * smoothstep(0.3, 0.6, noise(at * 0.5))

  block = shard_at(at * 3.6)
  rubble = smoothstep(0.0, 0.25, terrain.pressure(block.center / 3.6, drift) - block.luck.x * 0.75)
  tilt = (at * 3.6 - block.center).dot(block.luck - 0.5)
  color = bare_ice.mix(dusted_ice, cover).mix(bare_ice, crack * 0.55)
  Ground {
    color: color.mix(snow.mix(rgb(0.42, 0.72, 0.82), block.luck.y.powi(2)), rubble * 0.85),
    height: 0.02 + drifts * cover * 0.035 + rubble * abs(0.05 + tilt * 0.1),
  }
}
