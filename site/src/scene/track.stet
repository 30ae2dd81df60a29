// The curve that a vessel is seen to follow. It smooths out the zigzags of the honeycomb.
import shading { Vec2, saturate }
import ../rules/grid
import ../rules/passage { Leg }

// Each point of the curve is an average of the cells within this many legs.
const smoothing: F32 = 2.7

// How many of the legs are behind a vessel at this time, counting a part of the one that it's on.
pub fn progress(legs: [Leg], minutes: F32) -> F32 {
  var done: F32 = 0
  for leg in legs {
    done += saturate((minutes - F32(leg.depart)) / F32(leg.arrive - leg.depart))
  }

  done
}

pub fn point(legs: [Leg], done: F32) -> Vec2 {
  nearest = done.round().to_int_clamped(0, legs.size)
  var sum = Vec2.zero(), weights: F32 = 0
  for k in nearest - 3..=nearest + 3 {
    weight = saturate(1 - ((F32(k) - done) / smoothing).powi(2)).powi(2)
    sum += waypoint(legs, k) * weight
    weights += weight
  }

  sum / weights
}

pub fn heading(legs: [Leg], done: F32) -> Vec2 {
  (point(legs, done + 0.4) - point(legs, done - 0.4)).normalize_or_zero()
}

// Past either end the passage is mirrored, so that the curve ends just where it does.
fn waypoint(legs: [Leg], k: Int) -> Vec2 {
  end = k.clamp(0, legs.size)
  if end == k { return center(legs, k) }
  center(legs, end) * 2 - center(legs, (2 * end - k).clamp(0, legs.size))
}

fn center(legs: [Leg], k: Int) -> Vec2 {
  grid.center(if k == 0 { legs[0].from } else { legs[k - 1].to })
}
