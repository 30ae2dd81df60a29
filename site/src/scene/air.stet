// Smoke and falling snow. They have no state, since the time alone says where each puff is.
import shading { Quad, Rgba, Vec2, fract, sin, smoothstep, vec2 }
import ../rules/weather { Minute, Weather, centimeter, hour }
import ./poses { Pose }
import ./shapes { Figure, scatter }
import ./sky { Sky }
import ./towns { House }

const wind = vec2(0.94, -0.34)
const puffs_in_a_plume = 6
const most_flakes = 700

pub data Puff { at: Vec2, radius: F32, opacity: F32 }

// A ship's smoke trails astern as she gathers way.
pub fn smoke(poses: [Pose], houses: [House], sky: Sky) -> List<Puff> {
  var puffs = List<Puff>()
  for id, pose in poses {
    drift = wind * 0.6 - pose.heading * (pose.way * 1.5) - vec2(0, 0.5)
    add_plume(
      edit puffs,
      pose.at - pose.heading * 0.45,
      drift,
      sky.seconds * 0.5 + F32(id) * 0.37,
      0.1 + pose.way * 0.2,
    )
  }

  for house in houses {
    if house.is_lit {
      add_plume(
        edit puffs,
        house.foot - vec2(0, 0.65),
        wind * 0.6 - vec2(0, 0.7),
        sky.seconds * 0.2 + house.foot.x,
        0.4,
      )
    }
  }

  puffs
}

fn add_plume(edit puffs: List<Puff>, from: Vec2, drift: Vec2, phase: F32, opacity: F32) {
  for k in 0..puffs_in_a_plume {
    age = fract(phase + F32(k) / puffs_in_a_plume)
    puffs.push(Puff {
      at: from + drift * age,
      radius: 0.08 + age * 0.36,
      opacity: opacity * smoothstep(0, 0.15, age) * (1 - age).powi(2),
    })
  }
}

// It snows in mild weather, and the sky clears as it gets colder. The flakes fill the window.
pub fn snowfall(weather: Weather, now: Minute, sky: Sky) -> List<Puff> {
  centimeters_an_hour = F32(weather.growth(now, now + hour)) / centimeter
  heaviness = smoothstep(5.5, 2.6, centimeters_an_hour)
  List.filled_by((heaviness * most_flakes).to_int_clamped(0, most_flakes), k => {
    (start, luck) = (scatter(vec2(F32(k), 5)), scatter(vec2(F32(k), 77)))
    flutter = vec2(sin(sky.seconds * 0.7 + luck.y * 40) * 0.006, 0)
    uv = (start + vec2(0.016, 0.03) * (sky.seconds * (0.5 + luck.x)) + flutter).map(fract)
    Puff {
      at: sky.camera.top_left + uv * sky.camera.size,
      radius: sky.camera.size.y * (0.0014 + luck.x.powi(3) * 0.0022),
      opacity: 0.7 * smoothstep(0, 0.1, heaviness - F32(k) / most_flakes),
    }
  })
}

pub Puff is Figure {
  fn quad(self) -> Quad { Quad.square(@at, @radius) }

  fn color_at(self, at: Vec2, sky: Sky) -> Rgba {
    (sky.ambient * 1.3 + sky.sunlight + 0.06).opaque()
      * (@opacity * smoothstep(@radius, @radius * 0.2, (at - @at).length()))
  }
}
