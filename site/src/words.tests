import ./rules/grid

expect [0, 65, 15 * hour].map(time => clock(time)) == ["09:00", "10:05", "00:00"]
expect [0, day - 1, day, 8 * day].map(time => day_number(time)) == [1, 1, 2, 8]

test "at 6 cm an hour, a channel takes a light hull for two hours and a strong one for eight" {
  cold = Weather(List.filled(24, 25))
  expect [Hull.light, Hull.medium, Hull.strong].map(hull => stays_open(cold, 0, hull))
    == ["2 h 00", "4 h 10", "8 h 20"]
}

test "a captain says why the ship waits, when it will arrive, and what it landed" {
  var lane = Draft(Game(1), 0, true)
  port = lane.outcome.bound_for(3) else panic("Tern has cargo")
  name = chart.harbors[port].name
  hail = "Tern, light hull, 3 crates for {name}."
  expect of_freighter(lane.outcome, 3) == "{hail} Waiting for a passage that stays within 12 cm."

  lane.reach(grid.center(chart.harbors[port].cell))
  var game = copy lane.outcome
  legs = copy game.traffic.vessels[3].passage
  (depart, arrive) = (legs[0].depart, legs[legs.size - 1].arrive)
  for _ in 0..depart { game.tick() }
  expect of_freighter(game, 3) == "{hail} Will reach {name} at {clock(arrive)}."
  for _ in depart..arrive { game.tick() }
  expect news(game) == "Tern landed 3 crates at {name}."
}

test "a breaker that's due in two days doesn't seem to be due in an hour" {
  var lane = Draft(Game(1), 0, true)
  for port in [8, 0, 11, 1, 7] { lane.reach(grid.center(chart.harbors[port].cell)) }
  expect of_breaker(lane.outcome, 0) == "Holm at 10:08 on day 3"
}
