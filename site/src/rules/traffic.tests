import ./ice { land }
import ./weather { Weather, centimeter }

const breaker = 0
const light = 1
const strong = 2

// Along the top row, cells 0 and 6 are shelters with ice between them, and cell 8 is land. A
// channel gains 6 cm in an hour.
fn strait() -> Traffic {
  ice = Ice(Weather(List.filled(48, 25)), cell => match cell {
    0 | 6 => 0
    8 => land
    else => 70 * centimeter
  })

  var traffic = Traffic(ice, [0, 6])
  for hull in [Hull.breaker, Hull.light, Hull.strong] { _ = traffic.launch(hull, 0) }
  traffic
}

fn eastward(from: Cell, to: Cell, depart: Minute, pace: Int = 10) -> List<Leg> {
  List.filled_by(to - from, k => Leg {
    from: from + k,
    to: from + k + 1,
    depart: depart + k * pace,
    arrive: depart + (k + 1) * pace,
  })
}

fn opened_strait() -> Traffic {
  var traffic = strait()
  expect traffic.extend_lane(breaker, eastward(0, 6, 0))
  traffic
}

test "a ship stays in shelter until a lane goes all the way" {
  var traffic = strait()
  expect not traffic.sail(strong, eastward(0, 6, 20))
  expect traffic.extend_lane(breaker, eastward(0, 4, 0))
  expect not traffic.sail(strong, eastward(0, 6, 20))
  expect traffic.extend_lane(breaker, eastward(4, 5, 40))
  expect traffic.sail(strong, eastward(0, 6, 20))
}

test "a strong hull can follow long after the breaker, and a light one can't" {
  var traffic = opened_strait()
  expect not traffic.sail(light, eastward(0, 6, 111))
  expect traffic.sail(light, eastward(0, 6, 110))
  expect not traffic.sail(strong, eastward(0, 6, 491))
  expect traffic.sail(strong, eastward(0, 6, 490))
}

test "a ship that would fall behind, so that the far end closes, doesn't set out" {
  var traffic = opened_strait()
  expect not traffic.sail(light, eastward(0, 6, 10, pace: 30))
}

test "a quick ship can't pass a slow one, but can come in after it" {
  var traffic = opened_strait()
  expect traffic.sail(light, eastward(0, 6, 10, pace: 20))
  expect not traffic.sail(strong, eastward(0, 6, 79))
  expect traffic.sail(strong, eastward(0, 6, 80))
}

test "a ship can pass a breaker that has stopped, but not one that's only slow" {
  var stopped = opened_strait(), slow = opened_strait()
  expect stopped.extend_lane(stopped.launch(:breaker, 0), eastward(0, 3, 10) + eastward(3, 6, 160))
  expect slow.extend_lane(slow.launch(:breaker, 0), eastward(0, 6, 10, pace: 30))
  expect stopped.sail(strong, eastward(0, 6, 60))
  expect not slow.sail(strong, eastward(0, 6, 60))
}

test "a passage can't end in the ice, pause, skip a cell or begin elsewhere" {
  var traffic = opened_strait()
  expect not traffic.sail(strong, eastward(0, 5, 20))
  expect not traffic.sail(strong, eastward(0, 3, 20) + eastward(3, 6, 60))
  expect not traffic.sail(strong, [Leg { from: 0, to: 6, depart: 20, arrive: 30 }])
  expect not traffic.sail(strong, eastward(1, 6, 40))
}

test "a passage can't begin in the past" {
  var traffic = opened_strait()
  for _ in 0..21 { traffic.tick() }
  expect not traffic.sail(strong, eastward(0, 6, 20))
  expect traffic.sail(strong, eastward(0, 6, 21))
}

test "only a breaker cuts a lane, and not through land" {
  var traffic = opened_strait()
  expect not traffic.extend_lane(strong, eastward(0, 6, 20))
  expect not traffic.extend_lane(breaker, eastward(6, 9, 60))
}

test "a vessel moors in the minute that its passage ends" {
  var traffic = opened_strait()
  for _ in 0..59 { traffic.tick() }
  expect traffic.vessels[breaker].berth == 0
  traffic.tick()
  expect traffic.vessels[breaker] == Vessel { hull: :breaker, berth: 6 }
}

test "a recalled breaker finishes its stretch, and the rest stays frozen" {
  var traffic = opened_strait()
  for _ in 0..15 { traffic.tick() }
  traffic.recall(breaker)
  expect traffic.vessels[breaker].end() == 2
  expect traffic.ice.thickness(3, 30) == 70 * centimeter
  expect traffic.vessels[breaker].passage == eastward(0, 2, 0)
  expect traffic.ice.cuts[..4] == [[], [10], [20], []]
}

test "a breaker can't be recalled from a cut that a ship is counting on" {
  var traffic = opened_strait()
  expect traffic.extend_lane(breaker, eastward(6, 7, 60))
  expect traffic.sail(light, eastward(0, 6, 20))
  traffic.recall(breaker)
  expect traffic.vessels[breaker].end() == 5
}

test "of two breakers that each open the way for a ship, either can be recalled, but not both" {
  var traffic = opened_strait()
  second = traffic.launch(:breaker, 0)
  expect traffic.extend_lane(second, eastward(0, 6, 20))
  expect traffic.sail(light, eastward(0, 6, 40))

  (freed, held) = each((breaker, second), (second, breaker))
  for id in [freed, held] { traffic.recall(id) }
  expect traffic.vessels[freed].end() == 0 and traffic.vessels[held].end() == 5
}

test "a breaker can be recalled from a cut that another makes in the same minute" {
  var traffic = opened_strait()
  second = traffic.launch(:breaker, 6)
  expect traffic.extend_lane(second, [Leg { from: 6, to: 5, depart: 40, arrive: 50 }])
  expect traffic.sail(light, eastward(0, 6, 20))
  traffic.recall(second)
  expect traffic.vessels[second].end() == 6 and traffic.ice.thickness(5, 50) == 0
}

test "a ship can change its passage until it leaves, and not after" {
  var traffic = opened_strait()
  expect traffic.sail(strong, eastward(0, 6, 90))
  expect traffic.sail(strong, eastward(0, 6, 20))
  for _ in 0..20 { traffic.tick() }
  expect not traffic.sail(strong, eastward(0, 6, 90))
}

test "a breaker can't swap its lane for a passage, and leave the cuts unmade" {
  var traffic = strait()
  expect traffic.extend_lane(breaker, eastward(0, 6, 10))
  expect not traffic.sail(breaker, eastward(0, 6, 500))
}
