// What's pencilled on the chart: lanes that are still to be cut, and rings around what matters now.
import shading { Quad, Rgb, Rgba, Vec2, abs, fract, white }
import ../play/draft { Draft }
import ../play/fleet { breaker_count }
import ../play/game { Game }
import ../rules/grid
import ../rules/passage { Leg }
import ./palette
import ./poses { Pose }
import ./shapes { Figure, Paint }
import ./sky { Sky }
import ./track

// A dot is a ring with no radius.
pub data Ring { at: Vec2, color: Rgb, radius: F32 = 0, half_width: F32 = 0.06, opacity: F32 = 1 }

// Each breaker's lane, with a handle at its end. The chosen breaker sends out a slow ripple.
pub fn of_lanes(game: Game, poses: [Pose], chosen: Int, sky: Sky) -> List<Ring> {
  var rings = List<Ring>()
  for id, breaker in game.traffic.vessels[..breaker_count] {
    if breaker.passage.is_empty() { continue }
    rings.append(dots_along(breaker.passage, palette.vessels[id], 0.1, sky))
    rings.push(Ring {
      at: grid.center(breaker.end()),
      color: palette.vessels[id],
      radius: 0.5,
      half_width: 0.1,
    })
  }

  ripple = fract(sky.seconds * 0.45)
  around = Ring { at: poses[chosen].at, color: palette.vessels[chosen], radius: 1.25 }
  rings.push(around)
  rings.push(Ring {
    ..around,
    radius: 1.25 + ripple * 0.9,
    half_width: 0.04,
    opacity: (1 - ripple) * 0.7,
  })

  rings
}

// A ring around each freighter that would follow the lane that's being drawn.
pub fn of_followers(draft: Draft, poses: [Pose]) -> List<Ring> {
  draft.followers().map(id => Ring { at: poses[id].at, color: white, radius: 1 })
}

// A freighter's passage, or the bearing of its goal if it hasn't got one.
pub fn of_freighter(game: Game, id: Int, pose: Pose, sky: Sky) -> List<Ring> {
  goal = grid.center(game.goal(id) else return [])
  (passage, color) = (game.traffic.vessels[id].passage, palette.vessels[id])
  dots = ((goal - pose.at).length() / 0.8).to_int_clamped(0, 200)
  var rings = if passage.is_empty() {
    List.filled_by(dots, k => Ring {
      at: goal.mix(pose.at, F32(k) / F32(dots)),
      color,
      half_width: 0.09,
    })
  } else {
    dots_along(passage, color, 0.09, sky)
  }

  rings.push(Ring { at: goal, color, radius: 1.6 })
  rings
}

fn dots_along(legs: [Leg], color: Rgb, half_width: F32, sky: Sky) -> List<Ring> {
  first = (track.progress(legs, sky.minutes) * 2).to_int_clamped(0, legs.size * 2) + 2
  List.filled_by(max(legs.size * 2 - first, 0), k => Ring {
    at: track.point(legs, F32(first + k) / 2),
    color,
    half_width,
  })
}

pub Ring is Figure {
  fn quad(self) -> Quad { Quad.square(@at, @radius + @half_width + 0.15) }

  // A dark edge keeps a pale ring plain on the ice.
  fn color_at(self, at: Vec2, sky: Sky) -> Rgba {
    distance = abs((at - @at).length() - @radius) - @half_width
    var paint = Paint { pixel: sky.pixel }
    paint.add(distance - 0.035, palette.shadow, opacity: 0.5)
    paint.add(distance, @color)
    paint.color * @opacity
  }
}
