import shading { vec2 }
import ../../helpers/games { opening, run_for, send }
import ../../helpers/names {
  birka, calf_isle, cell_of, dalvik, kvalnes, lysvik, sisu, tarmo, tern, walrus, ymer,
}
import ../../rules/weather { hour }

// Sisu leads a convoy to Calf Isle, and Ymer is sent to the middle of that channel.
fn ymer_in_the_channel() -> (Game, Cell) {
  var game = opening()
  send(edit game, sisu, cell_of(calf_isle))
  plans = copy game.traffic.vessels
  halfway = plans[sisu].passage[plans[sisu].passage.size / 2].to
  send(edit game, ymer, halfway)
  for id, vessel in plans {
    expect id == ymer or vessel.passage.is_empty() or game.traffic.vessels[id] == vessel
  }

  (game, halfway)
}

// The Outer Quay's name sends a breaker home.
fn send_to_lysvik_and_back(edit game: Game, breaker: Int) {
  for to in [cell_of(lysvik), fleet.home(breaker)] { send(edit game, breaker, to) }
}

test "a lane has to begin where the breaker's last one ends" {
  var game = Game(1)
  expect not game.order(sisu, [fleet.home(ymer), fleet.home(ymer) + 1])
  expect not game.order(sisu, [fleet.home(sisu)])
  expect not game.order(sisu, [])
}

test "a breaker that's recalled while it gives way can be sent on at once" {
  var game = Game(1)
  start = fleet.home(sisu)
  send(edit game, ymer, start + 1)
  run_for(edit game, 2 * hour)
  expect game.order(ymer, [start + 1, start + 2, start + 3])
  expect game.order(sisu, [start, start + 1]) and game.order(sisu, [start + 1, start + 2])
  run_for(edit game, 12)
  lane = copy game.traffic.vessels[sisu].passage
  expect lane[0].arrive < game.traffic.now < lane[1].depart

  game.recall(sisu)
  expect game.order(sisu, [start + 1, start])
}

test "when a breaker that's blocking a port is recalled, the ships that it kept out set sail" {
  var game = Game(1)
  port = cell_of(calf_isle)
  var cells = route.quickest(game.traffic.ice, 0, fleet.home(sisu), port) else []
  for _ in 0..24 { cells.extend([port + 1, port]) }
  expect game.order(sisu, cells)
  expect game.is_waiting(tern)
  game.recall(sisu)
  expect game.traffic.vessels[tern].end() == port
}

test "a lane that ends in another breaker's channel can be recalled, if no ship needs it" {
  var game = Game(1)
  send(edit game, tarmo, cell_of(kvalnes))
  plans = copy game.traffic.vessels
  send(edit game, ymer, plans[tarmo].passage[22].to)
  expect game.traffic.vessels[breaker_count..] == plans[breaker_count..]

  game.recall(ymer)
  expect game.traffic.vessels[ymer].passage.size == 0
}

test "a breaker that's recalled ahead of its convoy goes on into the port's pool" {
  var game = opening()
  port = cell_of(calf_isle)
  send(edit game, sisu, port)
  plans = copy game.traffic.vessels
  game.recall(sisu)
  stop = game.traffic.vessels[sisu].end()
  expect game.traffic.ice.pack[stop] == 0 and grid.steps_between(stop, port) == 2
  expect plans[breaker_count..].count(ship => ship.end() == port) == 8
  expect game.traffic.vessels[breaker_count..] == plans[breaker_count..]
}

test "a lane that ends in a convoy's channel gets there after they've all gone by" {
  (game, halfway) = ymer_in_the_channel()
  arrival = game.traffic.vessels[ymer].passage.last()?.arrive else panic("Ymer has a lane")
  leaving = game.traffic.vessels.flat_map(it => it.passage).filter(leg => leg.from == halfway)
  expect leaving.size == 9 and leaving.all(leg => leg.arrive < arrival)
}

test "nobody enters the cell where a breaker lies for a day, and another's lane goes around it" {
  (blocked, halfway) = ymer_in_the_channel()
  var game = copy blocked
  while not game.traffic.vessels[ymer].passage.is_empty() { game.tick() }
  sent_home = each(0, 2 * hour, 20 * hour)
  for minute in 0..24 * hour {
    if minute == sent_home { send(edit game, sisu, fleet.home(sisu)) }
    expect game.traffic.vessels.all(
      vessel => vessel.passage.all(leg => leg.to != halfway or leg.arrive < game.traffic.now)
    )
    game.tick()
  }

  expect game.traffic.vessels[sisu].berth == fleet.home(sisu)
    and game.traffic.vessels[ymer].berth == halfway
}

test "Walrus lands at Dalvik at 17:12, though Sisu waits there overnight to go on with its lane" {
  var game = opening()
  send(edit game, sisu, cell_of(dalvik))
  for _ in 0..2 { send_to_lysvik_and_back(edit game, tarmo) }
  if each(false, true) {
    send(edit game, sisu, grid.cell_under(vec2(18, 22.5)))
    expect game.traffic.vessels[sisu].passage.any(
      leg => leg.from == cell_of(dalvik) and leg.depart > 24 * hour
    )
  }

  expect game.put_first(dalvik)
  planned = Landing { ship: walrus, harbor: dalvik, crates: 6, time: 8 * hour + 12 }
  expect outlook.next_landing(game, dalvik) == planned
  run_for(edit game, 36 * hour + 10)
  expect game.landings.has(planned) and game.stores[dalvik].dark == 0
}

test "Ymer is due at Birka at 12:59, though Tarmo waits there until evening to go on" {
  var game = opening()
  send_to_lysvik_and_back(edit game, sisu)
  if each(false, true) { send(edit game, tarmo, grid.cell_under(vec2(17, 20))) }
  send(edit game, ymer, cell_of(birka))
  expect game.traffic.vessels[ymer].passage.last()?.arrive == 3 * hour + 59
}
