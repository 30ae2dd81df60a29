import ../rules/weather { Weather }

const top_row: List<Cell> = [0, 1, 2, 3, 4, 5, 6]

// A breaker and five light ships lie at cell 0, with 70 cm of ice between there and cell 6.
fn strait() -> Traffic {
  frozen =
    Ice(Weather(List.filled(48, 25)), cell => if cell is 0 | 6 { 0 } else { 70 * centimeter })
  var traffic = Traffic(frozen, [0, 6])
  _ = traffic.launch(:breaker, 0)
  for _ in 0..5 { _ = traffic.launch(:light, 0) }
  traffic
}

fn departures(legs: List<Leg>?) -> List<Int> { (legs else []).map(leg => Int(leg.depart)) }

test "a breaker is slower in ice than in open water" {
  legs = along(top_row, strait(), 0, 100) else panic("no passage")
  expect legs.map(leg => Int(leg.arrive)) == [115, 130, 145, 160, 175, 183]
}

test "a freighter has no passage until there's a lane" {
  expect along(top_row, strait(), 1, 0) is none
}

test "light ships queue two cells apart, until the channel would close on the next" {
  var traffic = strait()
  expect traffic.extend_lane(0, along(top_row, traffic, 0, 100) else [])

  // The gaps get shorter, since the convoy speeds up once the breaker is through.
  for (id, depart) in [(1, 130), (2, 160), (3, 186), (4, 208)] {
    legs = along(top_row, traffic, id, 0)
    expect departures(legs).first() == depart
    expect traffic.sail(id, legs else [])
  }

  // Cell 1 is cut at minute 115 and is too thick after 235, when the fifth would still be in it.
  expect along(top_row, traffic, 5, 0) is none
}
