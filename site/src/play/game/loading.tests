import ../../helpers/games { opening, run_for, send }
import ../../helpers/names { cell_of, dalvik, isvik, lysvik, narwhal, tern, ymer }
import ../../rules/weather { hour }

test "the freighters load at the Outer Quay, and wait there until a lane is cut" {
  var game = Game(1)
  run_for(edit game, 24 * hour)
  for id in breaker_count..roster.size {
    expect game.is_waiting(id) and game.traffic.vessels[id].berth == fleet.home(id)
  }

  expect game.cargo.count_at(:aboard(tern)) == 3
  expect game.cargo.delivered() == 0
}

test "a lane to a port brings the ships that are bound there, and they load for home" {
  var game = Game(1)
  port = game.bound_for(tern) else panic("Tern has cargo")
  send(edit game, ymer, cell_of(port))
  expect game.traffic.vessels[tern].end() == cell_of(port)

  // Tern and Dunlin share the first lot, of six crates.
  while game.landings.count(landing => landing.harbor == port) < 2 { game.tick() }
  expect game.cargo.count_at(:delivered(port)) == 6
  expect game.bound_for(tern) == outer_quay
  expect game.cargo.count_at(:quay(port)) == 2
}

test "back at her anchorage at 15:22, Narwhal loads for the port that's first, or else Dalvik" {
  (first, loaded) = each<(Port?, Port)>((isvik, isvik), (none, dalvik))
  var game = opening()
  expect game.put_first(lysvik) and game.cargo.crates == opening().cargo.crates
  expect game.put_first(first) and game.first == first
  expect game.traffic.vessels == opening().traffic.vessels

  run_for(edit game, 381)
  expect game.bound_for(narwhal) == outer_quay
  game.tick()
  expect game.cargo.count_for(loaded, :aboard(narwhal)) == 6 and game.first == first
}
