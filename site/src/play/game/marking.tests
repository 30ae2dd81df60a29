import ../../helpers/games { opening, run_for, send }
import ../../helpers/names {
  alnes, cell_of, dalvik, eider, fugley, holm, isvik, kvalnes, lysvik, narwhal, plover, puffin,
  sisu, walrus, wren, ymer,
}
import ../../rules/weather { hour }

// Whose crates a ship has, and how many.
fn hold_of(game: Game, id: Int) -> (Harbor?, Int) {
  (game.bound_for(id), game.cargo.count_at(:aboard(id)))
}

test "Walrus changes Alnes's crates for Dalvik's, and Alnes's are then the next to be loaded" {
  var game = opening()
  expect game.put_first(dalvik) and game.first == dalvik
  expect game.change == CargoChange {
    ship: walrus,
    put_back: Lot { bound_for: alnes, crates: 6 },
    loaded: Lot { bound_for: dalvik, crates: 6 },
    time: 0,
  }

  expect hold_of(game, walrus) == (dalvik, 6) and game.is_waiting(walrus)
  expect hold_of(game, puffin) == (alnes, 4)
  expect (game.cargo.aboard(), game.cargo.on_quays()) == (56, 232)

  expect game.put_first(none) and hold_of(game, walrus) == (dalvik, 6)
  run_for(edit game, 382)
  expect hold_of(game, narwhal) == (alnes, 6)
}

test "a captain who has changed her cargo takes a lane that's already there" {
  var game = opening()
  send(edit game, sisu, cell_of(dalvik))
  expect outlook.next_landing(game, dalvik) is none
  expect game.put_first(dalvik)
  planned = Landing { ship: walrus, harbor: dalvik, crates: 6, time: 532 }
  expect outlook.next_landing(game, dalvik) == planned
  run_for(edit game, 532)
  expect game.landings.has(planned) and game.stores[dalvik].left.ceil_div(hour) == 100
}

test "nobody changes for a port whose crates are aboard, or away from a town that's in danger" {
  var game = opening()
  expect game.put_first(lysvik) and game.change is none
  run_for(edit game, 13 * hour)
  expect outlook.of_town(game, alnes) == :in_danger and hold_of(game, narwhal) == (lysvik, 6)
  expect game.put_first(fugley)
  expect hold_of(game, walrus) == (alnes, 6) and hold_of(game, narwhal) == (fugley, 6)
}

test "if every ship at the Outer Quay is for a dark town, nobody changes, then or later" {
  var game = opening()
  expect game.put_first(lysvik)
  run_for(edit game, 72 * hour)
  before = copy game
  expect game.put_first(fugley) and game.first == fugley and game.change is none
  expect game.cargo.crates == before.cargo.crates

  set_stores(edit game, alnes, 48 * hour)
  run_for(edit game, hour)
  expect game.cargo.crates == before.cargo.crates
}

test "Walrus changes for Kvalnes and again for Isvik, and the winter goes no differently" {
  var game = opening()
  for port in [kvalnes, isvik] {
    expect game.put_first(port) and hold_of(game, walrus) == (port, 6)
  }

  run_for(edit game, 382)
  expect hold_of(game, narwhal) == (isvik, 6)
  while not game.is_over() { game.tick() }
  expect game.score() == Score { dark: 1680 * hour, crates: 12, finish: 192 * hour }
}

test "a ship keeps a landing that's planned, but gives up a passage that only goes part way" {
  var game = opening()
  for port in [dalvik, alnes] { send(edit game, sisu, cell_of(port)) }
  before = copy game
  for id in [walrus, eider] {
    expect game.traffic.vessels[id].passage[0].depart > game.traffic.now
  }

  expect game.planned_landing(walrus) is not none and game.planned_landing(eider) is none
  expect game.put_first(dalvik)
  expect game.planned_landing(walrus) == before.planned_landing(walrus)
  expect hold_of(game, eider) == (dalvik, 4)
  expect game.traffic.vessels[eider].end() == cell_of(dalvik)
}

test "a passage that's given up for a new cargo makes room for a ship that was waiting" {
  var game = Game(6)
  run_for(edit game, 10 * hour)
  for (breaker, port) in [(sisu, alnes), (ymer, holm)] { send(edit game, breaker, cell_of(port)) }
  expect game.is_waiting(wren) and not game.is_waiting(plover)
  expect game.put_first(isvik) and game.change?.ship == plover
  expect not game.is_waiting(wren)
}

test "the mark ends at once if she takes the last crates, and her old port can be first again" {
  var game = Game(1)
  game.cargo = Cargo(List.filled(6, (outer_quay, alnes)) + List.filled(2, (outer_quay, dalvik)))
  game.load(walrus, outer_quay)
  expect not game.put_first(alnes)
  for (port, crates) in [(dalvik, 2), (alnes, 6)] {
    expect game.put_first(port) and game.first is none
    expect hold_of(game, walrus) == (port, crates) and game.change?.loaded.crates == crates
  }
}
