import ../rules/passage { Leg }

fn settled(vessels: [Vessel], minutes: Int) -> List<Pose> {
  var poses = at_rest(vessels)
  for minute in 1..=minutes { follow(edit poses, vessels, F32(minute), 1) }
  poses
}

test "ships in one port lie apart, and near its middle" {
  port = chart.harbors[3].cell
  poses = settled(List.filled(9, Vessel { hull: :light, berth: port }), 120)
  for k, pose in poses {
    expect (pose.at - grid.center(port)).length() < 2
    expect poses[..k].all(other => (other.at - pose.at).length() > 0.6)
  }
}

test "ships that meet each keep to starboard" {
  east = List.filled_by(10, k => Leg { from: k, to: k + 1, depart: k * 10, arrive: k * 10 + 10 })
  west = east.map(leg => Leg { ..leg, from: 10 - leg.from, to: 10 - leg.to })
  poses = settled(
    [
      Vessel { hull: :light, berth: 0, passage: east },
      Vessel { hull: :light, berth: 10, passage: west },
    ],
    50,
  )
  expect (poses[0].at - vec2(5, 0.3)).length() < 0.1
  expect (poses[1].at - vec2(5, -0.3)).length() < 0.1
  expect poses[1].heading.x < -0.99
}
