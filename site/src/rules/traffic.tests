import ../helpers/strait { strait }
import ./weather { centimeter }

const breaker = 0
const light = 1
const strong = 2

fn frozen_strait() -> Traffic { strait(hulls: [:breaker, :light, :strong], islets: [8]) }

fn eastward(from: Cell, to: Cell, depart: Minute, pace: Int = 10) -> List<Leg> {
  List.filled_by(to - from, k => Leg {
    from: from + k,
    to: from + k + 1,
    depart: depart + k * pace,
    arrive: depart + (k + 1) * pace,
  })
}

fn westward(from: Cell, to: Cell, depart: Minute) -> List<Leg> {
  List.filled_by(from - to, k => Leg {
    from: from - k,
    to: from - k - 1,
    depart: depart + k * 10,
    arrive: depart + (k + 1) * 10,
  })
}

fn opened_strait() -> Traffic {
  var traffic = frozen_strait()
  expect traffic.extend_lane(breaker, eastward(0, 6, 0))
  traffic
}

test "a ship stays in shelter until a lane goes all the way" {
  var traffic = frozen_strait()
  expect not traffic.sail(strong, eastward(0, 6, 20))
  expect traffic.extend_lane(breaker, eastward(0, 4, 0))
  expect not traffic.sail(strong, eastward(0, 6, 20))
  expect traffic.extend_lane(breaker, eastward(4, 5, 40))
  expect not traffic.sail(strong, eastward(0, 6, 20))
  expect traffic.extend_lane(breaker, eastward(5, 6, 50))
  expect traffic.sail(strong, eastward(0, 6, 20))
}

test "a strong hull can follow long after the breaker, and a light one can't" {
  var traffic = opened_strait()
  expect not traffic.sail(light, eastward(0, 6, 111))
  expect traffic.sail(light, eastward(0, 6, 110))
  expect not traffic.sail(strong, eastward(0, 6, 491))
  expect traffic.sail(strong, eastward(0, 6, 490))
}

test "a ship that would fall behind, so that the far end closes, doesn't set out" {
  var traffic = opened_strait()
  expect not traffic.sail(light, eastward(0, 6, 10, pace: 30))
}

test "a quick ship can't pass a slow one, but can come in after it" {
  var traffic = opened_strait()
  expect traffic.sail(light, eastward(0, 6, 10, pace: 20))
  expect not traffic.sail(strong, eastward(0, 6, 79))
  expect traffic.sail(strong, eastward(0, 6, 80))
}

test "a ship can't pass a breaker that's slow, or one that has stopped, from either side" {
  var stopped = opened_strait(), slow = opened_strait()
  expect stopped.extend_lane(stopped.launch(:breaker, 0), eastward(0, 3, 50) + eastward(3, 6, 160))
  expect slow.extend_lane(slow.launch(:breaker, 0), eastward(0, 6, 10, pace: 30))
  expect not slow.sail(strong, eastward(0, 6, 60))
  expect not stopped.sail(strong, eastward(0, 6, 60))
  expect not stopped.sail(strong, eastward(0, 6, 139))
  expect stopped.sail(strong, eastward(0, 6, 140))

  oncoming = stopped.launch(:strong, 6)
  expect not stopped.sail(oncoming, westward(6, 0, 139))
  expect stopped.sail(oncoming, westward(6, 0, 140))
}

test "a breaker holds the ice where it has moored, until it leaves" {
  var traffic = opened_strait()
  second = traffic.launch(:breaker, 0)
  expect traffic.extend_lane(second, eastward(0, 3, 20))
  for _ in 0..60 { traffic.tick() }
  expect not traffic.sail(strong, eastward(0, 6, 300))
  expect not traffic.extend_lane(breaker, westward(6, 0, 300))
  expect traffic.extend_lane(second, eastward(3, 6, 200))
  expect not traffic.sail(strong, eastward(0, 6, 100))
  expect traffic.sail(strong, eastward(0, 6, 300))
}

test "a lane can't stop in the ice before a ship has gone by, or where another breaker will lie" {
  var traffic = opened_strait()
  second = traffic.launch(:breaker, 0)
  expect traffic.sail(strong, eastward(0, 6, 100))
  expect not traffic.extend_lane(second, eastward(0, 3, 10))
  expect not traffic.extend_lane(second, eastward(0, 3, 10) + eastward(3, 6, 300))
  expect traffic.extend_lane(second, eastward(0, 3, 120))
  for depart in [60, 120, 400] {
    expect not traffic.extend_lane(breaker, westward(6, 3, depart))
  }
}

test "a passage can't end in the ice, pause, skip a cell or begin elsewhere" {
  var traffic = opened_strait()
  expect not traffic.sail(strong, eastward(0, 5, 20))
  expect not traffic.sail(strong, eastward(0, 3, 20) + eastward(3, 6, 60))
  expect not traffic.sail(strong, [Leg { from: 0, to: 6, depart: 20, arrive: 30 }])
  expect not traffic.sail(strong, eastward(1, 6, 40))
}

test "a passage can't begin in the past" {
  var traffic = opened_strait()
  for _ in 0..21 { traffic.tick() }
  expect not traffic.sail(strong, eastward(0, 6, 20))
  expect traffic.sail(strong, eastward(0, 6, 21))
}

test "only a breaker cuts a lane, and not through land" {
  var traffic = opened_strait()
  expect not traffic.extend_lane(strong, eastward(0, 6, 20))
  expect not traffic.extend_lane(breaker, eastward(6, 9, 60))
}

test "a vessel moors in the minute that its passage ends" {
  var traffic = opened_strait()
  for _ in 0..59 { traffic.tick() }
  expect traffic.vessels[breaker].berth == 0
  traffic.tick()
  expect traffic.vessels[breaker] == Vessel { hull: :breaker, berth: 6 }
}

test "a recalled breaker finishes its stretch, and the rest stays frozen" {
  var traffic = opened_strait()
  for _ in 0..15 { traffic.tick() }
  traffic.recall(breaker)
  expect traffic.vessels[breaker].end() == 2
  expect traffic.ice.thickness(3, 30) == 70 * centimeter
  expect traffic.vessels[breaker].passage == eastward(0, 2, 0)
  expect traffic.ice.cuts[..4] == [[], [10], [20], []]
}

test "a breaker can't be recalled from a cut that a ship is counting on" {
  var traffic = opened_strait()
  expect traffic.extend_lane(breaker, eastward(6, 7, 60))
  expect traffic.sail(light, eastward(0, 6, 20))
  traffic.recall(breaker)
  expect traffic.vessels[breaker].end() == 6
}

test "a recalled breaker goes on past the ships that are behind it, though they need no cut" {
  var traffic = opened_strait()
  second = traffic.launch(:breaker, 0)
  expect traffic.extend_lane(second, eastward(0, 7, 20))
  expect traffic.sail(strong, eastward(0, 6, 40))
  for _ in 0..25 { traffic.tick() }
  traffic.recall(second)
  expect traffic.vessels[second].end() == 6
}

test "a recall keeps the first of two cuts in one cell, if a ship needs either" {
  var traffic = opened_strait()
  expect traffic.extend_lane(breaker, westward(6, 0, 60))
  expect traffic.sail(strong, eastward(0, 6, 200))
  traffic.recall(breaker)
  expect traffic.vessels[breaker].passage == eastward(0, 6, 0)
}

test "of two breakers that each open the way for a ship, either can be recalled, but not both" {
  var traffic = opened_strait()
  second = traffic.launch(:breaker, 0)
  expect traffic.extend_lane(second, eastward(0, 6, 20))
  expect traffic.sail(light, eastward(0, 6, 40))

  (freed, held) = each((breaker, second), (second, breaker))
  for id in [freed, held] { traffic.recall(id) }
  expect traffic.vessels[freed].end() == 0 and traffic.vessels[held].end() == 6
}

test "a breaker can be recalled from a cut that another makes in the same minute" {
  var traffic = opened_strait()
  second = traffic.launch(:breaker, 6)
  expect traffic.extend_lane(second, westward(6, 0, 40))
  expect traffic.sail(light, eastward(0, 6, 20))
  traffic.recall(second)
  expect traffic.vessels[second].end() == 6 and traffic.ice.thickness(5, 50) == 0
}

test "a ship can change its passage until it leaves, and not after" {
  var traffic = opened_strait()
  expect traffic.sail(strong, eastward(0, 6, 90))
  expect traffic.sail(strong, eastward(0, 6, 20))
  for _ in 0..20 { traffic.tick() }
  expect not traffic.sail(strong, eastward(0, 6, 90))
}

test "a breaker can't swap its lane for a passage, and leave the cuts unmade" {
  var traffic = frozen_strait()
  expect traffic.extend_lane(breaker, eastward(0, 6, 10))
  expect not traffic.sail(breaker, eastward(0, 6, 500))
}
