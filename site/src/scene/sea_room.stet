// Keeps a breaker that's waiting at the ice edge clear of the vessels that pass it. The rules let
// them share its cell there, so this is only for the picture.
import shading { Vec2, direction }
import ../rules/grid { Cell }
import ../rules/ice { Ice }
import ../rules/passage { Hull, Vessel }
import ./poses { Pose }
import ./track

// Hulls are apart if their keels are this far from each other.
const clearance: F32 = 0.8

const minutes_of_notice = 45

// How far it may pull over, and which way.
const lay_bys: List<Vec2> =
  List.filled_by(24, k => direction(F32(k) * 0.7854) * (0.6 + F32(k / 8) * 0.6))

// There's room to move in open water, and among the loose floes beside it.
pub fn has_room(ice: Ice, cell: Cell) -> Bool { ice.pack[cell] <= Hull.light.limit }

// Where breaker `id` should lie. That's its `usual` place, unless others are about to come by.
pub fn lay_by(
  usual: Vec2,
  id: Int,
  poses: [Pose],
  vessels: [Vessel],
  ice: Ice,
  minutes: F32,
) -> Vec2 {
  ways = ways_near(usual, id, poses, vessels, minutes)
  if ways.is_empty() { return usual }
  places = [usual] + lay_bys.map(it => usual + it).filter(it => has_room(ice, grid.cell_under(it)))
  pose = poses[id]
  easiest = places.min_by(at => {
    // It would rather not cross their way to get there.
    crowding(Pose { ..pose, at }, ways) * 10
      + crowding(Pose { ..pose, at: at.mix(pose.at, 0.5) }, ways) * 10
      + (at - usual).length()
      + (at - pose.at).length() * 0.5
  })

  easiest else usual
}

fn crowding(pose: Pose, ways: [Vec2]) -> F32 {
  var most: F32 = 0
  for way in ways {
    most = max(most, clearance + 0.3 - (way - on_keel(pose, way)).length())
  }

  most
}

// Where the other vessels are, and where they'll soon be.
fn ways_near(place: Vec2, id: Int, poses: [Pose], vessels: [Vessel], minutes: F32) -> List<Vec2> {
  var ways = List<Vec2>()
  for other, vessel in vessels {
    if other == id { continue }
    pose = poses[other]
    if (pose.at - place).length() < 3.5 {
      ways.extend([pose.at - pose.heading * 0.5, pose.at + pose.heading * 0.5])
    }

    for k, leg in vessel.passage {
      is_soon = F32(leg.depart - minutes_of_notice) < minutes < F32(leg.arrive)
      if is_soon and (grid.center(leg.to) - place).length() < 4 {
        for part in [F32(0.5), 1] { ways.push(track.point(vessel.passage, F32(k) + part)) }
      }
    }
  }

  ways
}

// A ship can come with too little notice, or close astern. Then each gives way to the other's hull.
pub fn fend_off(edit poses: List<Pose>, id: Int) {
  for _ in 0..3 {
    for other in 0..poses.size {
      if other == id or (poses[other].at - poses[id].at).length() > 1 + clearance { continue }
      theirs = on_keel(poses[other], on_keel(poses[id], on_keel(poses[other], poses[id].at)))
      away = on_keel(poses[id], theirs) - theirs
      push = away.normalize_or_zero() * max(clearance - away.length(), 0)
      their_share = poses[other].way * 0.5
      poses[id].at += push * (1 - their_share)
      poses[other].at -= push * their_share
    }
  }
}

// The point of a vessel's keel that's nearest to another point.
fn on_keel(pose: Pose, point: Vec2) -> Vec2 {
  pose.at + pose.heading * (point - pose.at).dot(pose.heading).clamp(-0.5, 0.5)
}
