import ../helpers/strait { straight, strait }

fn crowded_strait() -> Traffic {
  strait(hulls: [:breaker, :light, :light, :light, :light, :light])
}

fn departures(legs: List<Leg>?) -> List<Int> { (legs else []).map(leg => Int(leg.depart)) }

test "a breaker is slower in ice than in open water" {
  legs = along(straight, crowded_strait(), 0, 100) else panic("no passage")
  expect legs.map(leg => Int(leg.arrive)) == [115, 130, 145, 160, 175, 183]
}

test "a freighter has no passage until there's a lane" {
  expect along(straight, crowded_strait(), 1, 0) is none
}

test "light ships queue two cells apart, until the channel would close on the next" {
  var traffic = crowded_strait()
  expect traffic.extend_lane(0, along(straight, traffic, 0, 100) else [])

  // The gaps get shorter, since the convoy speeds up once the breaker is through.
  for (id, depart) in [(1, 130), (2, 160), (3, 186), (4, 208)] {
    legs = along(straight, traffic, id, 0)
    expect departures(legs).first() == depart
    expect traffic.sail(id, legs else [])
  }

  // Cell 1 is cut at minute 115 and is too thick after 235, when the fifth would still be in it.
  expect along(straight, traffic, 5, 0) is none
}

test "no hull is quicker than a breaker, as the guess for a stretch that isn't timed assumes" {
  expect Hull.all.all(hull => hull.pace >= Hull.breaker.pace)
}
