import shading { vec2 }
import ../helpers/games { opening, run_for, send }
import ../helpers/names {
  alnes, birka, calf_isle, cell_of, dalvik, eider, fugley, holm, isvik, kvalnes, lysvik, narwhal,
  plover, puffin, sisu, tarmo, tern, walrus, wren, ymer,
}
import ../rules/passage { Hull }
import ../rules/weather { hour }

// This helper can't be with the others, since only the game's own tests may write its stores.
pub fn set_stores(edit game: Game, port: Port, minutes: Int) { game.stores[port] = Store(minutes) }

test "the freighters load at the Outer Quay, and wait there until a lane is cut" {
  var game = Game(1)
  run_for(edit game, 24 * hour)
  for id in breaker_count..roster.size {
    expect game.is_waiting(id) and game.traffic.vessels[id].berth == fleet.home(id)
  }

  expect game.cargo.count_at(:aboard(tern)) == 3
  expect game.cargo.delivered() == 0
}

test "a lane to a port brings the ships that are bound there, and they load for home" {
  var game = Game(1)
  port = game.bound_for(tern) else panic("Tern has cargo")
  send(edit game, ymer, cell_of(port))
  expect game.traffic.vessels[tern].end() == cell_of(port)

  // Tern and Dunlin share the first lot, of six crates.
  while game.landings.count(landing => landing.harbor == port) < 2 { game.tick() }
  expect game.cargo.count_at(:delivered(port)) == 6
  expect game.bound_for(tern) == outer_quay
  expect game.cargo.count_at(:quay(port)) == 2
}

test "a ship that has landed crates stays forty minutes, even if her way home is open" {
  var game = Game(1)
  send(edit game, tarmo, cell_of(birka))
  while game.landings.is_empty() { game.tick() }
  landing = game.landings[0]
  expect game.traffic.vessels[landing.ship].passage.first()?.depart == landing.time + 40
}

test "a lane that stops short of every port brings nobody" {
  var game = Game(1)
  send(edit game, sisu, grid.cell_at(22, 23) else 0)
  for id in breaker_count..roster.size { expect game.is_waiting(id) }
}

test "a lane has to begin where the breaker's last one ends" {
  var game = Game(1)
  expect not game.order(sisu, [fleet.home(ymer), fleet.home(ymer) + 1])
  expect not game.order(sisu, [fleet.home(sisu)])
  expect not game.order(sisu, [])
}

test "the winter ends after eight days" {
  var game = Game(1)
  run_for(edit game, 192 * hour - 1)
  expect not game.is_over()
  game.tick()
  expect game.is_over()
}

test "a breaker that's recalled while it gives way can be sent on at once" {
  var game = Game(1)
  start = fleet.home(sisu)
  send(edit game, ymer, start + 1)
  run_for(edit game, 2 * hour)
  expect game.order(ymer, [start + 1, start + 2, start + 3])
  expect game.order(sisu, [start, start + 1]) and game.order(sisu, [start + 1, start + 2])
  run_for(edit game, 12)
  lane = copy game.traffic.vessels[sisu].passage
  expect lane[0].arrive < game.traffic.now < lane[1].depart

  game.recall(sisu)
  expect game.order(sisu, [start + 1, start])
}

test "if a winter's ice is thin enough for a strong hull, she sails without any lane" {
  game = Game(248)
  expect game.traffic.vessels.filter(ship => not ship.passage.is_empty()).map(ship => ship.hull)
    == [Hull.strong]
}

test "when a breaker that's blocking a port is recalled, the ships that it kept out set sail" {
  var game = Game(1)
  port = cell_of(calf_isle)
  var cells = route.quickest(game.traffic.ice, 0, fleet.home(sisu), port) else []
  for _ in 0..24 { cells.extend([port + 1, port]) }
  expect game.order(sisu, cells)
  expect game.is_waiting(tern)
  game.recall(sisu)
  expect game.traffic.vessels[tern].end() == port
}

test "a lane that ends in another breaker's channel can be recalled, if no ship needs it" {
  var game = Game(1)
  send(edit game, tarmo, cell_of(kvalnes))
  plans = copy game.traffic.vessels
  send(edit game, ymer, plans[tarmo].passage[22].to)
  expect game.traffic.vessels[breaker_count..] == plans[breaker_count..]

  game.recall(ymer)
  expect game.traffic.vessels[ymer].passage.size == 0
}

test "a breaker that's recalled ahead of its convoy goes on into the port's pool" {
  var game = opening()
  port = cell_of(calf_isle)
  send(edit game, sisu, port)
  plans = copy game.traffic.vessels
  game.recall(sisu)
  stop = game.traffic.vessels[sisu].end()
  expect game.traffic.ice.pack[stop] == 0 and grid.steps_between(stop, port) == 2
  expect plans[breaker_count..].count(ship => ship.end() == port) == 8
  expect game.traffic.vessels[breaker_count..] == plans[breaker_count..]
}

// Sisu leads a convoy to Calf Isle, and Ymer is sent to the middle of that channel.
fn ymer_in_the_channel() -> (Game, Cell) {
  var game = opening()
  send(edit game, sisu, cell_of(calf_isle))
  plans = copy game.traffic.vessels
  halfway = plans[sisu].passage[plans[sisu].passage.size / 2].to
  send(edit game, ymer, halfway)
  for id, vessel in plans {
    expect id == ymer or vessel.passage.is_empty() or game.traffic.vessels[id] == vessel
  }

  (game, halfway)
}

test "a lane that ends in a convoy's channel gets there after they've all gone by" {
  (game, halfway) = ymer_in_the_channel()
  arrival = game.traffic.vessels[ymer].passage.last()?.arrive else panic("Ymer has a lane")
  leaving = game.traffic.vessels.flat_map(it => it.passage).filter(leg => leg.from == halfway)
  expect leaving.size == 9 and leaving.all(leg => leg.arrive < arrival)
}

test "nobody enters the cell where a breaker lies for a day, and another's lane goes around it" {
  (blocked, halfway) = ymer_in_the_channel()
  var game = copy blocked
  while not game.traffic.vessels[ymer].passage.is_empty() { game.tick() }
  sent_home = each(0, 2 * hour, 20 * hour)
  for minute in 0..24 * hour {
    if minute == sent_home { send(edit game, sisu, fleet.home(sisu)) }
    expect game.traffic.vessels.all(
      vessel => vessel.passage.all(leg => leg.to != halfway or leg.arrive < game.traffic.now)
    )
    game.tick()
  }

  expect game.traffic.vessels[sisu].berth == fleet.home(sisu)
    and game.traffic.vessels[ymer].berth == halfway
}

test "with no orders, Birka gets six crates, and the towns are dark for 1,680 hours in all" {
  var game = opening()
  run_for(edit game, 171)
  expect game.stores[birka].left == 97 * hour + 9
  while not game.is_over() { game.tick() }
  expect game.stores.map(store => store.dark)
    == [168, 92, 160, 156, 152, 148, 144, 140, 136, 132, 128, 124].map(hours => hours * hour)
  expect game.score() == Score { dark: 1680 * hour, crates: 12, finish: 192 * hour }
}

test "a town whose crates land in the very minute that its stores run out has no dark time" {
  (minutes, dark) = each((172, 0), (171, 0), (170, 1))
  var game = opening()
  set_stores(edit game, birka, minutes)
  for _ in 0..200 {
    game.tick()
    expect game.is_dark(birka) == (minutes <= game.traffic.now < 171)
  }

  expect game.stores[birka].dark == dark
}

test "back at her anchorage at 15:22, Narwhal loads for the port that's first, or else Dalvik" {
  (first, loaded) = each<(Port?, Port)>((isvik, isvik), (none, dalvik))
  var game = opening()
  expect game.put_first(lysvik) and game.cargo.crates == opening().cargo.crates
  expect game.put_first(first) and game.first == first
  expect game.traffic.vessels == opening().traffic.vessels

  run_for(edit game, 381)
  expect game.bound_for(narwhal) == outer_quay
  game.tick()
  expect game.cargo.count_for(loaded, :aboard(narwhal)) == 6 and game.first == first
}

// Whose crates a ship has, and how many.
fn hold_of(game: Game, id: Int) -> (Harbor?, Int) {
  (game.bound_for(id), game.cargo.count_at(:aboard(id)))
}

test "Walrus changes Alnes's crates for Dalvik's, and Alnes's are then the next to be loaded" {
  var game = opening()
  expect game.put_first(dalvik) and game.first == dalvik
  expect game.change == CargoChange {
    ship: walrus,
    put_back: Lot { bound_for: alnes, crates: 6 },
    loaded: Lot { bound_for: dalvik, crates: 6 },
    time: 0,
  }

  expect hold_of(game, walrus) == (dalvik, 6) and game.is_waiting(walrus)
  expect hold_of(game, puffin) == (alnes, 4)
  expect (game.cargo.aboard(), game.cargo.on_quays()) == (56, 232)

  expect game.put_first(none) and hold_of(game, walrus) == (dalvik, 6)
  run_for(edit game, 382)
  expect hold_of(game, narwhal) == (alnes, 6)
}

test "a captain who has changed her cargo takes a lane that's already there" {
  var game = opening()
  send(edit game, sisu, cell_of(dalvik))
  expect outlook.next_landing(game, dalvik) is none
  expect game.put_first(dalvik)
  planned = Landing { ship: walrus, harbor: dalvik, crates: 6, time: 532 }
  expect outlook.next_landing(game, dalvik) == planned
  run_for(edit game, 532)
  expect game.landings.has(planned) and game.stores[dalvik].left.ceil_div(hour) == 100
}

test "nobody changes for a port whose crates are aboard, or away from a town that's in danger" {
  var game = opening()
  expect game.put_first(lysvik) and game.change is none
  run_for(edit game, 13 * hour)
  expect outlook.of_town(game, alnes) == :in_danger and hold_of(game, narwhal) == (lysvik, 6)
  expect game.put_first(fugley)
  expect hold_of(game, walrus) == (alnes, 6) and hold_of(game, narwhal) == (fugley, 6)
}

test "if every ship at the Outer Quay is for a dark town, nobody changes, then or later" {
  var game = opening()
  expect game.put_first(lysvik)
  run_for(edit game, 72 * hour)
  before = copy game
  expect game.put_first(fugley) and game.first == fugley and game.change is none
  expect game.cargo.crates == before.cargo.crates

  set_stores(edit game, alnes, 48 * hour)
  run_for(edit game, hour)
  expect game.cargo.crates == before.cargo.crates
}

test "Walrus changes for Kvalnes and again for Isvik, and the winter goes no differently" {
  var game = opening()
  for port in [kvalnes, isvik] {
    expect game.put_first(port) and hold_of(game, walrus) == (port, 6)
  }

  run_for(edit game, 382)
  expect hold_of(game, narwhal) == (isvik, 6)
  while not game.is_over() { game.tick() }
  expect game.score() == Score { dark: 1680 * hour, crates: 12, finish: 192 * hour }
}

test "a ship keeps a landing that's planned, but gives up a passage that only goes part way" {
  var game = opening()
  for port in [dalvik, alnes] { send(edit game, sisu, cell_of(port)) }
  before = copy game
  for id in [walrus, eider] {
    expect game.traffic.vessels[id].passage[0].depart > game.traffic.now
  }

  expect game.planned_landing(walrus) is not none and game.planned_landing(eider) is none
  expect game.put_first(dalvik)
  expect game.planned_landing(walrus) == before.planned_landing(walrus)
  expect hold_of(game, eider) == (dalvik, 4)
  expect game.traffic.vessels[eider].end() == cell_of(dalvik)
}

test "a passage that's given up for a new cargo makes room for a ship that was waiting" {
  var game = Game(6)
  run_for(edit game, 10 * hour)
  for (breaker, port) in [(sisu, alnes), (ymer, holm)] { send(edit game, breaker, cell_of(port)) }
  expect game.is_waiting(wren) and not game.is_waiting(plover)
  expect game.put_first(isvik) and game.change?.ship == plover
  expect not game.is_waiting(wren)
}

test "the mark ends at once if she takes the last crates, and her old port can be first again" {
  var game = Game(1)
  game.cargo = Cargo(List.filled(6, (outer_quay, alnes)) + List.filled(2, (outer_quay, dalvik)))
  game.load(walrus, outer_quay)
  expect not game.put_first(alnes)
  for (port, crates) in [(dalvik, 2), (alnes, 6)] {
    expect game.put_first(port) and game.first is none
    expect hold_of(game, walrus) == (port, crates) and game.change?.loaded.crates == crates
  }
}

// The Outer Quay's name sends a breaker home.
fn send_to_lysvik_and_back(edit game: Game, breaker: Int) {
  for to in [cell_of(lysvik), fleet.home(breaker)] { send(edit game, breaker, to) }
}

test "Walrus lands at Dalvik at 17:12, though Sisu waits there overnight to go on with its lane" {
  var game = opening()
  send(edit game, sisu, cell_of(dalvik))
  for _ in 0..2 { send_to_lysvik_and_back(edit game, tarmo) }
  if each(false, true) {
    send(edit game, sisu, grid.cell_under(vec2(18, 22.5)))
    expect game.traffic.vessels[sisu].passage.any(
      leg => leg.from == cell_of(dalvik) and leg.depart > 24 * hour
    )
  }

  expect game.put_first(dalvik)
  planned = Landing { ship: walrus, harbor: dalvik, crates: 6, time: 8 * hour + 12 }
  expect outlook.next_landing(game, dalvik) == planned
  run_for(edit game, 36 * hour + 10)
  expect game.landings.has(planned) and game.stores[dalvik].dark == 0
}

test "Ymer is due at Birka at 12:59, though Tarmo waits there until evening to go on" {
  var game = opening()
  send_to_lysvik_and_back(edit game, sisu)
  if each(false, true) { send(edit game, tarmo, grid.cell_under(vec2(17, 20))) }
  send(edit game, ymer, cell_of(birka))
  expect game.traffic.vessels[ymer].passage.last()?.arrive == 3 * hour + 59
}
