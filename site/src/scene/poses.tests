import ../helpers/games { opening, send }
import ../helpers/names { calf_isle, cell_of, dalvik, sisu, ymer }
import ../play/fleet { breaker_count }
import ../play/game { Game }
import ../play/pilot
import ../rules/cargo { port_count }
import ../rules/passage { Leg }

fn settled(vessels: [Vessel], minutes: Int) -> List<Pose> {
  var poses = at_rest(vessels)
  frozen = Game(1).traffic.ice
  for minute in 1..=minutes { follow(edit poses, vessels, frozen, F32(minute), 1) }
  poses
}

test "ships in one port lie apart, and near its middle" {
  port = cell_of(dalvik)
  poses = settled(List.filled(9, Vessel { hull: :light, berth: port }), 120)
  for k, pose in poses {
    expect (pose.at - grid.center(port)).length() < 2
    expect poses[..k].all(other => (other.at - pose.at).length() > 0.6)
  }
}

test "ships that meet each keep to starboard" {
  east = List.filled_by(10, k => Leg { from: k, to: k + 1, depart: k * 10, arrive: k * 10 + 10 })
  west = east.map(leg => Leg { ..leg, from: 10 - leg.from, to: 10 - leg.to })
  poses = settled(
    [
      Vessel { hull: :light, berth: 0, passage: east },
      Vessel { hull: :light, berth: 10, passage: west },
    ],
    50,
  )
  expect (poses[0].at - vec2(5, 0.3)).length() < 0.1
  expect (poses[1].at - vec2(5, -0.3)).length() < 0.1
  expect poses[1].heading.x < -0.99
}

// Whether two hulls are drawn apart. A breaker and the broadest freighter touch when their keels
// are 0.66 from each other, and two breakers at 0.74.
fn are_apart(a: Pose, b: Pose) -> Bool {
  keel: [F32; 5] = [-0.5, -0.25, 0, 0.25, 0.5]
  keel.all(x => keel.all(y => (a.at + a.heading * x - b.at - b.heading * y).length() > 0.74))
}

fn pass_a_minute(edit game: Game, edit poses: List<Pose>) {
  game.tick()
  follow(edit poses, game.traffic.vessels, game.traffic.ice, F32(game.traffic.now), 1)
}

test "a breaker that's recalled ahead of its convoy ends at a berth, and none is drawn over it" {
  var game = opening(), poses = at_rest(game.traffic.vessels)
  send(edit game, sisu, cell_of(calf_isle))
  convoy = game.traffic.vessels.map(ship => ship.end() == cell_of(calf_isle))
  game.recall(sisu)
  var has_come = List.filled(poses.size, false)

  // The last of them is due at 15:06.
  for _ in 0..6 * 60 + 6 {
    pass_a_minute(edit game, edit poses)
    for id in breaker_count..poses.size {
      if not convoy[id] or has_come[id] { continue }
      expect are_apart(poses[sisu], poses[id])
      has_come[id] = game.traffic.vessels[id].berth == cell_of(calf_isle)
    }
  }

  expect poses[sisu].mooring?.port == calf_isle and has_come.count(it => it) == 8
}

test "in every port, a breaker's berth is clear of the ships that are coming in" {
  set_time_limit(120s)
  (port, is_recalled) = (each(0..port_count), each(false, true))
  var game = Game(1), poses = at_rest(game.traffic.vessels)
  send(edit game, sisu, cell_of(port))
  is_followed = game.traffic.vessels[breaker_count..].any(it => it.end() == cell_of(port))
  if is_recalled and is_followed { game.recall(sisu) }
  while not game.traffic.vessels[sisu].passage.is_empty() { pass_a_minute(edit game, edit poses) }
  for _ in 0..5 * 60 {
    pass_a_minute(edit game, edit poses)
    expect poses[sisu].mooring?.port == port
    for id in breaker_count..poses.size {
      is_coming_in = poses[id].mooring is none and game.traffic.vessels[id].end() == cell_of(port)
      expect not is_coming_in or are_apart(poses[sisu], poses[id])
    }
  }
}

test "a breaker that waits in a port partway along its lane lies at a berth until it goes on" {
  port = cell_of(dalvik)
  lane = [
    Leg { from: port + 1, to: port, depart: 0, arrive: 10 },
    Leg { from: port, to: port + 1, depart: 200, arrive: 230 },
  ]
  vessels = [Vessel { hull: :breaker, berth: port + 1, passage: lane }]
  expect (settled(vessels, 190)[0].at - grid.center(port)).length() > 1.2
  expect settled(vessels, 220)[0].mooring is none
}

test "a breaker that blocks its channel lies in the middle, and whoever goes around keeps off it" {
  var game = opening(), poses = at_rest(game.traffic.vessels)
  send(edit game, sisu, cell_of(calf_isle))
  lane = copy game.traffic.vessels[sisu].passage
  halfway = lane[lane.size / 2].to
  send(edit game, ymer, halfway)
  while not game.traffic.vessels[ymer].passage.is_empty() { pass_a_minute(edit game, edit poses) }
  send(edit game, sisu, fleet.home(sisu))
  for _ in 0..12 * 60 {
    pass_a_minute(edit game, edit poses)
    for id, pose in poses { expect id == ymer or are_apart(poses[ymer], pose) }
  }

  expect (poses[ymer].at - grid.center(halfway)).length() < 0.01
  expect game.cargo.count_at(:delivered(cargo.outer_quay)) > 0
}

test "all through a piloted winter, a breaker that waits at the ice edge is drawn clear of others" {
  set_time_limit(120s)
  var game = Game(each(1, 2, 7)), poses = at_rest(game.traffic.vessels), close_calls = 0
  while not game.is_over() {
    pilot.steer(edit game, _ => true)
    before = copy poses
    pass_a_minute(edit game, edit poses)
    for id, breaker in game.traffic.vessels[..breaker_count] {
      now = game.traffic.now
      is_moving = breaker.passage.any(leg => leg.depart <= now < leg.arrive)
      cell =
        grid.center(breaker.passage.last_where(leg => leg.arrive <= now)?.to else breaker.berth)
      if is_moving or cell.x > 15 { continue }

      // It neither strays nor jumps to keep clear.
      expect (poses[id].at - cell).length() < 2.5 and (poses[id].at - before[id].at).length() < 0.4
      for other, pose in poses {
        expect other == id or are_apart(poses[id], pose)
        if other != id and (pose.at - cell).length() < 0.7 { close_calls += 1 }
      }
    }
  }

  expect close_calls > 0
}

test "a breaker pulls over for a ship that's coming straight through, and then goes back" {
  start = chart.breaker_berths[0]
  through = List.filled_by(8, k => Leg {
    from: start + 4 - k,
    to: start + 3 - k,
    depart: 100 + k * 10,
    arrive: 110 + k * 10,
  })

  vessels = [
    Vessel { hull: :breaker, berth: start },
    Vessel { hull: :strong, berth: start + 4, passage: through },
  ]
  (at_first, meeting, after) = (settled(vessels, 60), settled(vessels, 140), settled(vessels, 300))
  expect (meeting[1].at - grid.center(start)).length() < 0.1 and are_apart(meeting[0], meeting[1])
  expect (after[0].at - at_first[0].at).length() < 0.05
}
