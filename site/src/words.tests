import random
import shading { vec2 }
import ./helpers/games { clicked, dragged, opening, run_for, send }
import ./helpers/names {
  alnes, birka, calf_isle, cell_of, dalvik, eidsund, holm, isvik, lysvik, pool_of, sisu, tarmo,
  tern,
}
import ./play/game { set_stores }
import ./play/pilot
import ./rules/cargo { outer_quay }
import ./rules/grid

expect [0, 65, 15 * hour].map(time => clock(time)) == ["09:00", "10:05", "00:00"]

expect [0, 61, 1680 * hour].map(time => hours_of(time))
  == ["0 hours", "1 hour 1 minute", "1,680 hours"]

expect of_best(none) == "This winter has no best yet."
expect of_best(none, has_failed_to_save: true).ends_with("yet. This browser wouldn't save it.")

expect of_best(none, was_piloted: true, has_failed_to_save: true)
  .ends_with("yet. A pilot gave a lane, so this one doesn't count.")

expect [0, day - 1, day, 8 * day].map(time => day_number(time)) == [1, 1, 2, 8]

test "at 6 cm an hour, a channel takes a light hull for two hours and a strong one for eight" {
  cold = Weather(List.filled(24, 25))
  expect [Hull.light, Hull.medium, Hull.strong].map(hull => stays_open(cold, 0, hull))
    == ["2 h 00", "4 h 10", "8 h 20"]
}

test "a captain says why the ship waits, when it will arrive, and what it landed" {
  var lane = Draft(Game(1), sisu, true)
  port = lane.outcome.bound_for(tern) else panic("Tern has cargo")
  name = chart.harbors[port].name
  hail = "Tern, light hull, 3 crates for {name}."
  expect of_freighter(lane.outcome, tern) == "{hail} Waiting for a passage that stays within 12 cm."

  lane.reach(pool_of(port))
  var game = copy lane.outcome
  legs = copy game.traffic.vessels[tern].passage
  (depart, arrive) = (legs[0].depart, legs[legs.size - 1].arrive)
  run_for(edit game, depart)
  expect of_freighter(game, tern) == "{hail} Will reach {name} at {clock(arrive)}."
  for _ in depart..arrive { game.tick() }
  expect news(game) == "Tern landed 3 crates at {name}."
}

test "a breaker that's due in two days doesn't seem to be due in an hour" {
  var lane = Draft(Game(1), sisu, true)
  for port in [isvik, alnes, lysvik, birka, holm] { lane.reach(pool_of(port)) }
  expect of_breaker(lane.outcome, sisu) == "Holm at 10:08 on day 3"
}

// The minutes that a player would take the times in these words to mean. One with no day means the
// next time that the log's clock, which shows tens of minutes, comes around to it.
fn times_in(words: Str, now: Minute) -> List<Int> {
  words.split_text(" at ").list()[1..].map(said => {
    var time: Int = now / 10 * 10
    if said[5..].strip_prefix(" on day ") is some(rest) {
      time = ((rest.cut(',').0.cut('.').0.to_int() else panic("no day")) - 1) * day
    }

    while not said.starts_with(clock(time)) { time += 1 }
    time
  })
}

test "every time that a breaker or a captain gives can only be read as the right one" {
  set_time_limit(120s)
  seed = each(1..=4)
  var game = Game(seed), rng = random.new(u64(seed))
  for _ in 0..40 {
    game = clicked(game, sisu, pool_of(rng.below(13)))
    run_for(edit game, rng.below(60))
    for id, vessel in game.traffic.vessels {
      last = vessel.passage.last() else continue
      var due: List<Int> = [last.arrive]
      if id != sisu and vessel.passage[0].depart > game.traffic.now {
        due.insert(0, vessel.passage[0].depart)
      }

      said = if id == sisu { of_breaker(game, id) } else { of_freighter(game, id) }
      expect times_in(said, game.traffic.now) == due.filter(time => time <= winter.length)
      expect said.contains("winter ends first") == (last.arrive > winter.length)
    }
  }
}

test "a breaker with no lane is blocking its channel in the ice, and just waiting in open water" {
  (point, words) = each(
    (grid.center(fleet.home(sisu) + 7), "Blocking its channel"),
    (grid.center(fleet.home(sisu) - 1), "Waiting"),
    (pool_of(calf_isle), "Waiting"),
  )
  var game = dragged(Game(1), sisu, point).outcome
  while not game.traffic.vessels[sisu].passage.is_empty() {
    expect of_breaker(game, sisu).contains(" at ")
    game.tick()
  }

  expect of_breaker(game, sisu) == words
}

test "a port gives its hours rounded up, when they run out, and what's on its way" {
  var game = opening()
  expect stores_left(game, birka) == "28 h"
  expect of_harbor(game, birka)
    == "Birka's stores run out at 13:00 on day 2. 16 crates are to come, and Narwhal lands 6 at 11:51."
  run_for(edit game, 171)
  expect stores_left(game, birka) == "98 h"
  expect of_harbor(game, birka)
    == "Birka's stores run out at 13:00 on day 5. 10 crates are to come, and no landing is planned."

  run_for(edit game, day - 172)
  expect stores_left(game, alnes) == "1 h"
  expect of_harbor(game, alnes)
    .starts_with("Alnes is in danger. Its stores run out at 09:00. 16 crates")
  run_for(edit game, 2 * day)
  expect stores_left(game, alnes) == "Dark"
  expect of_harbor(game, alnes).starts_with("Alnes has been dark since 09:00 on day 2. 16 crates")
  expect of_harbor(game, outer_quay) == "The Outer Quay needs no stores."
}

test "a town that has had all sixteen of its crates is stocked" {
  set_time_limit(120s)
  var game = Game(7)
  while not game.is_over() {
    pilot.steer(edit game, _ => true)
    game.tick()
    port = game.stores.find_where(store => store.crates == 16) else continue
    expect stores_left(game, port) == "Stocked"
    expect of_harbor(game, port)
      == "{harbor_name(port)}'s stores will last the winter. All its crates have come."
    return
  }

  panic("no town had all its crates")
}

test "the news says for two hours that a town has gone dark, even if a ship comes in meanwhile" {
  var game = opening()
  run_for(edit game, day - 3 * hour)
  send(edit game, sisu, cell_of(calf_isle))
  run_for(edit game, 3 * hour - 1)
  expect news(game) == ""
  game.tick()
  expect news(game) == "Alnes went dark at 09:00."
  run_for(edit game, 2 * hour)
  expect news(game).starts_with("Alnes went dark at 09:00. ") and news(game).ends_with("Calf Isle.")
  game.tick()
  expect not news(game).contains("Alnes")
}

test "a town that has gone dark is told of after a hail's answer, and before any hint" {
  var game = opening()
  expect with_news(game, "Ahoy.") == "Ahoy."
  expect to_a_watcher(game, false).starts_with("Drag from the red icebreaker")
  expect to_a_watcher(game, true).starts_with("The pilots are steering.")
  run_for(edit game, day)
  expect with_news(game, "Ahoy.") == "Ahoy. Alnes went dark at 09:00."
  expect to_a_watcher(game, each(false, true)) == "Alnes went dark at 09:00."
}

test "there's no news of darkness if crates land in the minute that the stores run out" {
  var game = opening()
  set_stores(edit game, birka, 171)
  for _ in 0..200 {
    game.tick()
    expect gone_dark(game) is none
  }
}

test "the news and the port that was put first tell of a changed cargo for two hours" {
  var game = opening()
  for port in [dalvik, alnes] { send(edit game, sisu, cell_of(port)) }
  expect game.put_first(isvik)
  said = "Eider put back 4 crates for Lysvik and loaded 4 for Isvik."
  run_for(edit game, 2 * hour)
  expect news(game) == said and of_harbor(game, isvik).starts_with("{said} Isvik's stores")
  expect of_harbor(game, lysvik).starts_with("Lysvik's stores")
  game.tick()
  expect news(game) == "" and of_harbor(game, isvik).starts_with("Isvik's stores")
}

test "a marking that changes no cargo doesn't take the credit for an earlier one" {
  var game = opening()
  expect game.put_first(dalvik) and news(game).starts_with("Walrus put back")
  expect game.put_first(each(none, some(lysvik))) and news(game) == ""
  expect game.put_first(dalvik) and of_harbor(game, dalvik).starts_with("Dalvik's stores")
}

test "a draft says what it would do for a town that's in danger" {
  (hours, ending) = each(
    (11, "would go part way."),
    (12, "would go part way. Alnes would be out of danger."),
    (23, "would go part way. Alnes would still go dark, and then be relit."),
  )
  var game = opening()
  run_for(edit game, hours * hour)
  expect of_draft(game, dragged(game, sisu, pool_of(alnes))).ends_with(ending)
}

test "an hour before the end, a lane to Holm promises nothing, and can still be given" {
  var game = opening()
  run_for(edit game, winter.length - hour)
  lane = dragged(game, sisu, pool_of(holm))
  expect of_draft(game, lane)
    == "Sisu wouldn't arrive, as the winter ends first. Any ship that followed would be too late to moor this winter."
  expect lane.is_an_order() and of_breaker(lane.outcome, sisu) == "The winter ends first"
  expect of_freighter(lane.outcome, tern)
    == "Tern, light hull, 3 crates for Holm. Under way for Holm, but the winter ends first."
}

// Plays on to the reckoning, and says which vessels got to the end of the passages that they had.
fn who_moors(plans: Game) -> List<Bool> {
  var game = copy plans, has_moored = List.filled(roster.size, false)
  while not game.is_over() {
    game.tick()
    for id, vessel in plans.traffic.vessels {
      if game.traffic.vessels[id].berth == vessel.end() { has_moored[id] = true }
    }
  }

  has_moored
}

test "in the last hours, just those who really moor are promised, down to the last minute" {
  set_time_limit(120s)
  var game = opening(), close_calls = Set<(Bool, Int)>()
  run_for(edit game, winter.length - 5 * hour)
  while not game.is_over() {
    lane = dragged(game, sisu, pool_of(calf_isle))
    (said, moors) = (of_draft(game, lane), who_moors(lane.outcome))
    expect said.starts_with("Sisu would arrive at") == moors[sisu]
    expect said.contains("too late") == lane.followers().all(id => not moors[id])
    for id, vessel in lane.outcome.traffic.vessels {
      last = vessel.passage.last() else continue
      if last.arrive - winter.length is 0 | 1 { close_calls.add((id == sisu, last.arrive)) }
      own = if id == sisu { of_breaker(lane.outcome, id) } else { of_freighter(lane.outcome, id) }
      expect own.contains("winter ends first") == not moors[id]
      expect times_in(own, game.traffic.now).all(time => time <= winter.length)
      expect id == sisu or said.contains(roster[id].name) == moors[id]
    }

    game.tick()
  }

  // Both the breaker and a freighter were due in the last minute, and in the one after it.
  expect close_calls.size == 4
}

test "a lane to Eidsund says that Wren and Linnet will decide at Birka, and they then use it" {
  lane = dragged(opening(), sisu, vec2(33.45, 35.5))
  expect of_draft(opening(), lane)
    == "Sisu would arrive at 14:38. Wren and Linnet will decide at Birka."
  var game = copy lane.outcome
  run_for(edit game, 7 * hour)
  expect game.landings.filter(it => it.harbor == eidsund).map(it => roster[it.ship].name).sorted()
    == ["Linnet", "Wren"]

  expect of_draft(opening(), dragged(opening(), sisu, vec2(17, 20)))
    .ends_with(". No ship can use this lane yet.")
}

// The port at which these words say that a ship will decide, if they do.
fn decides_at(said: Str, ship: Str) -> Text? {
  sentence = try said.split('.').list().first_where(it => it.contains(ship))
  try sentence.cut_text(" will decide at ").1
}

test "a lane that nobody follows names just those who'll moor short of a port that it reaches" {
  set_time_limit(120s)
  var named = Set<Harbor>(), left_out = 0
  for seed in 1..=12 {
    var game = Game(seed), rng = random.new(u64(seed))
    if seed % 2 == 0 { run_for(edit game, winter.length - seed * hour) }
    for _ in 0..8 {
      breaker = rng.below(3)
      for harbor in 0..=outer_quay {
        var lane = Draft(game, breaker, false)
        to = if harbor == outer_quay { fleet.home(breaker) } else { cell_of(harbor) }
        lane.reach(grid.center(to))
        if lane.cells.size < 2 or not lane.followers().is_empty() { continue }
        (said, plans) = (of_draft(game, lane), lane.outcome)
        expect said.contains("No ship can use") != said.contains("will decide")
        for id, ship in plans.traffic.vessels {
          goal = plans.bound_for(id) else continue
          stop = decides_at(said, roster[id].name)
          if ship.passage.is_empty() or plans.goal(id) == ship.end() {
            expect stop is none
          } else if goal == harbor {
            moors = ship.passage.all(leg => leg.arrive <= 192 * hour)
            expect stop == (if moors { place_name(plans, ship.end()) } else { none })
            if moors { named.add(goal) } else { left_out += 1 }
          } else if goal != outer_quay {
            is_near = lane.cells.any(cell => grid.steps_between(cell, cell_of(goal)) <= 2)
            expect is_near or stop is none
          }
        }
      }

      game = clicked(game, breaker, pool_of(rng.below(3 + seed % 3 * 4)))
      run_for(edit game, min(rng.below(4 * hour), winter.length - game.traffic.now))
    }
  }

  expect named.size >= 4 and named.has(outer_quay) and left_out > 0
}

test "a breaker that's recalled at any minute of a wait in port gives no time that has passed" {
  var game = opening()
  for to in [cell_of(lysvik), fleet.home(sisu)] { send(edit game, sisu, to) }
  send(edit game, tarmo, grid.cell_under(vec2(17, 20)))

  // Tarmo lies in Birka from 11:06 until 19:19.
  run_for(edit game, 2 * hour + 6)
  while game.traffic.now <= 10 * hour + 19 {
    var recalled = copy game
    recalled.recall(tarmo)
    expect of_breaker(recalled, tarmo) == "Waiting"
    game.tick()
  }
}
