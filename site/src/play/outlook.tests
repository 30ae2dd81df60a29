import ../helpers/games { clicked, opening, run_for, send }
import ../helpers/names {
  alnes, berth_of, birka, calf_isle, cell_of, eider, holm, lysvik, narwhal, pipit, pool_of, sisu,
  tarmo, ymer,
}
import ./game { set_stores }

test "at the opening nobody is in danger, and Narwhal is to land 6 crates at Birka at 11:51" {
  var game = opening()
  for port in 0..port_count { expect of_town(game, port) == :lit }
  planned = Landing { ship: narwhal, harbor: birka, crates: 6, time: 171 }
  expect next_landing(game, birka) == planned and crates_to_come(game, birka) == 16

  run_for(edit game, 171)
  expect game.landings == [planned]
  expect next_landing(game, birka) is none and crates_to_come(game, birka) == 10
}

test "left alone, Alnes is in danger from 21:00, and dark from 09:00 on day 2" {
  var game = opening()
  for minute in 0..26 * hour {
    expect of_town(game, alnes)
      == (if minute < 720 { :lit } else if minute < 1440 { :in_danger } else { :dark })
    game.tick()
  }
}

test "a landing keeps a town out of danger only if it's in time" {
  (minutes, expected) = each((172, Outlook.lit), (171, Outlook.lit), (170, Outlook.in_danger))
  var game = opening()
  set_stores(edit game, birka, minutes)
  expect of_town(game, birka) == expected
}

test "a town is stocked if its stores will just last the winter, and is then never in danger" {
  // Narwhal's crates add 72 hours.
  (minutes, at_first, at_last) = each(
    (120 * hour, Outlook.stocked, Outlook.stocked),
    (120 * hour - 1, Outlook.lit, Outlook.dark),
  )
  var game = opening()
  set_stores(edit game, birka, minutes)
  run_for(edit game, 171)
  expect of_town(game, birka) == at_first
  run_for(edit game, winter.length - 172)
  expect of_town(game, birka) == at_last
}

test "only a ship that goes all the way has a landing planned, and a recall doesn't change it" {
  var game = opening()
  send(edit game, sisu, cell_of(holm))
  expect game.traffic.vessels[eider].end() == cell_of(holm)
  for _ in 0..2 {
    expect next_landing(game, calf_isle)
      == Landing { ship: pipit, harbor: calf_isle, crates: 3, time: 242 }
    expect next_landing(game, lysvik) is none
    game.recall(sisu)
  }
}

test "a ship that's due after the winter has ended has no landing planned" {
  var game = Game(1)
  run_for(edit game, winter.length - hour)
  send(edit game, tarmo, cell_of(birka))
  expect game.traffic.vessels[narwhal].end() == cell_of(birka)
  expect next_landing(game, birka) is none
}

test "a lane to Alnes takes it out of danger, or comes too late for that, or relights it" {
  (hours, expected) = each(
    (11, none),
    (12, some(Relief.out_of_danger)),
    (23, some(Relief.relit_later)),
    (27, some(Relief.relit)),
  )
  var game = opening()
  run_for(edit game, hours * hour)
  outcome = clicked(game, sisu, pool_of(alnes))
  for relief in Relief.all {
    expect relieved(game, outcome, relief) == (if expected == relief { [alnes] } else { [] })

    // Another lane gets no credit for it.
    expect relieved(outcome, clicked(outcome, ymer, berth_of(sisu)), relief) == []
  }
}

test "a dark town stays so until crates land, and then has just 12 hours for each" {
  var game = opening()
  run_for(edit game, 27 * hour)
  send(edit game, sisu, cell_of(alnes))
  landing = next_landing(game, alnes) else panic("no landing")
  while game.traffic.now < landing.time {
    expect of_town(game, alnes) == :dark
    game.tick()
  }

  expect game.stores[alnes].left == landing.crates * 12 * hour
  run_for(edit game, 10 * hour)
  expect game.stores[alnes].dark == landing.time - 24 * hour
}
