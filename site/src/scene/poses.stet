// Where each vessel is drawn. A pose follows its vessel's track closely, and eases on and off a
// berth.
import shading { Vec2, direction, exp, mix, saturate, smoothstep, vec2 }
import ../play/chart
import ../rules/grid { Cell }
import ../rules/ice { Ice }
import ../rules/passage { Vessel }
import ./sea_room
import ./track

// Vessels in a port lie side by side. The middle is filled last, since that's the way in.
const berths_aside: [F32; 7] = [1.24, -1.24, 1.86, -1.86, 0.62, -0.62, 0]

pub data Mooring { port: Int, slot: Int }

// `way` goes from 0.0 at rest to 1.0 when the vessel is under way.
pub data Pose { at: Vec2, heading: Vec2 = vec2(1, 0), way: F32 = 0, mooring: Mooring? = none }

// Where a pose is heading, and how many minutes it lags behind that.
data Goal { at: Vec2, heading: Vec2, lag: F32 }

const berthing_lag: F32 = 14
const sailing_lag: F32 = 3

pub fn at_rest(vessels: [Vessel]) -> List<Pose> {
  vessels.map(vessel => Pose { at: grid.center(vessel.berth) })
}

// Moves the poses on by `elapsed` minutes, to the time `minutes`.
pub fn follow(edit poses: List<Pose>, vessels: [Vessel], ice: Ice, minutes: F32, elapsed: F32) {
  for id, vessel in vessels {
    port = port_of(vessel, minutes)
    if poses[id].mooring?.port != port {
      poses[id].mooring = port.map(it => free_mooring(poses, vessels, id, it))
    }

    waits_in = waiting_cell(vessel, ice, minutes)
    is_under_way = port is none
      and waits_in is none
      and vessel.passage.first() is some(first)
      and F32(first.depart) <= minutes
    goal = if is_under_way {
      on_track(poses, id, vessel, minutes)
    } else if waits_in is some(cell) {
      pulled_over(cell, id, poses, vessels, ice, minutes)
    } else {
      at_berth(poses[id], vessel)
    }

    edit pose = poses[id]
    pose.at = pose.at.mix(goal.at, 1 - exp(-elapsed / goal.lag))
    turn = pose.heading.cross(goal.heading).atan2(pose.heading.dot(goal.heading))
    pose.heading = pose.heading.rotate(direction(turn * (1 - exp(-elapsed / (goal.lag * 0.6 + 3)))))
      .normalize_or_zero()
    pose.way = saturate(pose.way + (if is_under_way { elapsed } else { -elapsed }) / 20)
  }

  for id, vessel in vessels {
    if waiting_cell(vessel, ice, minutes) is not none { sea_room.fend_off(edit poses, id) }
  }
}

// The cell in which a vessel is lying still. A breaker may stop partway along its lane.
fn lying_in(vessel: Vessel, minutes: F32) -> Cell? {
  leg = vessel.passage.last_where(it => F32(it.depart) <= minutes) else return vessel.berth
  if minutes < F32(leg.arrive) { none } else { leg.to }
}

// The cell in which a breaker is waiting, if that's outside the pack and the ports.
fn waiting_cell(vessel: Vessel, ice: Ice, minutes: F32) -> Cell? {
  if vessel.hull != :breaker or port_of(vessel, minutes) is not none { return none }
  cell = try lying_in(vessel, minutes)
  if sea_room.has_room(ice, cell) { cell } else { none }
}

// The port in whose pool a vessel is lying.
fn port_of(vessel: Vessel, minutes: F32) -> Int? { chart.pool_at(try lying_in(vessel, minutes)) }

// A freighter takes the first berth that's free. A breaker has ships coming in behind it, so it
// takes the one that's furthest from their way and from its own, and by the quay if it can.
fn free_mooring(poses: [Pose], vessels: [Vessel], id: Int, port: Int) -> Mooring {
  free = List
    .filled_by(poses.size, slot => Mooring { port, slot })
    .filter(mooring => poses.all(pose => pose.mooring != mooring))
  if vessels[id].hull != :breaker { return free[0] }
  ways = vessels.flat_map(vessel => vessel.passage).map(leg => grid.center(leg.to))
  astern = poses[id].at - poses[id].heading
  roomiest = free.max_by(mooring => {
    var room = (astern - mooring.place()).length()
    for way in ways { room = min(room, (way - mooring.place()).length()) }
    room - F32(mooring.slot / berths_aside.size) * 0.9
  })

  roomiest else panic("there are as many berths as vessels")
}

fn Mooring.place(self) -> Vec2 {
  site = chart.harbors[@port]
  (rank, aside) = (@slot / berths_aside.size, berths_aside[@slot % berths_aside.size])
  grid.center(site.cell)
    + site.shoreward * (0.35 - F32(rank).sqrt() * 1.4)
    + starboard(site.shoreward) * aside
}

// A vessel keeps to the middle of its channel, unless it's meeting another.
fn on_track(poses: [Pose], id: Int, vessel: Vessel, minutes: F32) -> Goal {
  done = track.progress(vessel.passage, minutes + sailing_lag)
  heading = track.heading(vessel.passage, done)
  var sheer: F32 = 0
  for other in poses {
    if other.way == 1 and other.heading.dot(poses[id].heading) < -0.3 {
      sheer = max(sheer, smoothstep(4.5, 2.5, (other.at - poses[id].at).length()) * 0.31)
    }
  }

  Goal {
    at: track.point(vessel.passage, done) + starboard(heading) * sheer,
    heading,
    lag: mix(berthing_lag, sailing_lag, min(done / 2, poses[id].way)),
  }
}

// A breaker that has stopped in the open sea pulls over, and further if it's in someone's way.
fn pulled_over(
  cell: Cell,
  id: Int,
  poses: [Pose],
  vessels: [Vessel],
  ice: Ice,
  minutes: F32,
) -> Goal {
  aside: F32 = if ice.pack[cell] > 0 { 0 } else { 0.45 }
  usual = grid.center(cell) + starboard(poses[id].heading) * aside
  Goal {
    at: sea_room.lay_by(usual, id, poses, vessels, ice, minutes),
    heading: poses[id].heading,
    lag: berthing_lag,
  }
}

// A breaker that has stopped in the pack blocks its channel.
fn at_berth(pose: Pose, vessel: Vessel) -> Goal {
  if pose.mooring is some(mooring) {
    heading = chart.harbors[mooring.port].shoreward * -1
    return Goal { at: mooring.place(), heading, lag: berthing_lag }
  }

  heading = if vessel.hull == :breaker { pose.heading } else { vec2(1, 0) }
  Goal { at: grid.center(vessel.berth), heading, lag: berthing_lag }
}

fn starboard(heading: Vec2) -> Vec2 { vec2(-heading.y, heading.x) }
