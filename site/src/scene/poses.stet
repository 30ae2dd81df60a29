// Where each vessel is drawn. A pose follows its vessel's track closely, and eases on and off a
// berth.
import shading { Vec2, direction, exp, mix, saturate, smoothstep, vec2 }
import ../play/chart
import ../rules/cargo { port_count }
import ../rules/grid
import ../rules/passage { Vessel }
import ./track

// Vessels in a port lie side by side. The middle is filled last, since that's the way in.
const berths_aside: [F32; 7] = [1.24, -1.24, 1.86, -1.86, 0.62, -0.62, 0]

pub data Mooring { port: Int, slot: Int }

// `way` goes from 0.0 at rest to 1.0 when the vessel is under way.
pub data Pose { at: Vec2, heading: Vec2 = vec2(1, 0), way: F32 = 0, mooring: Mooring? = none }

// Where a pose is heading, and how many minutes it lags behind that.
data Goal { at: Vec2, heading: Vec2, lag: F32 }

const berthing_lag: F32 = 14
const sailing_lag: F32 = 3

pub fn at_rest(vessels: [Vessel]) -> List<Pose> {
  vessels.map(vessel => Pose { at: grid.center(vessel.berth) })
}

// Moves the poses on by `elapsed` minutes, to the time `minutes`.
pub fn follow(edit poses: List<Pose>, vessels: [Vessel], minutes: F32, elapsed: F32) {
  for id, vessel in vessels {
    is_under_way = vessel.passage.first() is some(first) and F32(first.depart) <= minutes
    poses[id].mooring = if is_under_way {
      none
    } else if poses[id].mooring is some(held) {
      held
    } else {
      free_mooring(poses, vessel)
    }

    goal = if is_under_way {
      on_track(poses, id, vessel, minutes)
    } else {
      at_berth(poses[id], vessel)
    }

    edit pose = poses[id]
    pose.at = pose.at.mix(goal.at, 1 - exp(-elapsed / goal.lag))
    turn = pose.heading.cross(goal.heading).atan2(pose.heading.dot(goal.heading))
    pose.heading = pose.heading.rotate(direction(turn * (1 - exp(-elapsed / (goal.lag * 0.6 + 3)))))
      .normalize_or_zero()
    pose.way = saturate(pose.way + (if is_under_way { elapsed } else { -elapsed }) / 20)
  }
}

fn free_mooring(poses: [Pose], vessel: Vessel) -> Mooring? {
  port = try chart.harbors[..port_count].find_where(
    site => grid.steps_between(site.cell, vessel.berth) <= 1
  )
  var mooring = Mooring { port, slot: 0 }
  while poses.any(pose => pose.mooring == mooring) { mooring.slot += 1 }
  mooring
}

// A vessel keeps to the middle of its channel, unless it's meeting another.
fn on_track(poses: [Pose], id: Int, vessel: Vessel, minutes: F32) -> Goal {
  done = track.progress(vessel.passage, minutes + sailing_lag)
  heading = track.heading(vessel.passage, done)
  var sheer: F32 = 0
  for other in poses {
    if other.way == 1 and other.heading.dot(poses[id].heading) < -0.3 {
      sheer = max(sheer, smoothstep(4.5, 2.5, (other.at - poses[id].at).length()) * 0.31)
    }
  }

  Goal {
    at: track.point(vessel.passage, done) + starboard(heading) * sheer,
    heading,
    lag: mix(berthing_lag, sailing_lag, saturate(done / 2)),
  }
}

// A breaker that has stopped outside a port pulls over, to leave its channel clear.
fn at_berth(pose: Pose, vessel: Vessel) -> Goal {
  if pose.mooring is some(mooring) {
    site = chart.harbors[mooring.port]
    (rank, place) = (mooring.slot / 7, mooring.slot % 7)
    aside = berths_aside[place]
    at = grid.center(site.cell)
      + site.shoreward * (0.35 - F32(rank).sqrt() * 1.4)
      + starboard(site.shoreward) * aside
    return Goal { at, heading: site.shoreward * -1, lag: berthing_lag }
  }

  if vessel.hull == :breaker {
    return Goal {
      at: grid.center(vessel.berth) + starboard(pose.heading) * 0.45,
      heading: pose.heading,
      lag: berthing_lag,
    }
  }

  Goal { at: grid.center(vessel.berth), heading: vec2(1, 0), lag: berthing_lag }
}

fn starboard(heading: Vec2) -> Vec2 { vec2(-heading.y, heading.x) }
