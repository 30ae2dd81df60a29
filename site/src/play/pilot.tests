import random
import ../helpers/games { run_for }
import ../helpers/names {
  alnes, birka, calf_isle, cell_of, dalvik, grimsa, isvik, jarlsund, lysvik, narwhal, sisu, tarmo,
  ymer,
}
import ../rules/cargo { outer_quay }
import ./game { set_stores }
import ./lookout { Lookout }
import ./winter { Winter }

test "the pilots deliver every crate within the winter, and no ship comes to harm" {
  set_time_limit(120s)
  var game = Game(each(1, 2, 3))
  var lookout = Lookout(game)
  while not game.is_over() {
    steer(edit game, _ => true)
    lookout.watch_a_minute(edit game)
  }

  lookout.agrees_with(game)
  expect game.cargo.delivered() == 288
}

test "a pilot's first lane serves a town that's dark or in danger, which otherwise has to wait" {
  (port, minutes) = (each(alnes, grimsa, jarlsund, lysvik), each(1, 12 * hour, 60 * hour))
  var game = Game(1)
  set_stores(edit game, port, minutes)
  run_for(edit game, hour)
  steer(edit game, _ => true)
  expect (outlook.next_landing(game, port) is not none) == (minutes < 60 * hour)
}

test "a pilot leaves the player's breakers alone" {
  var game = Game(1)
  for _ in 0..2 * hour {
    steer(edit game, breaker => breaker == tarmo)
    game.tick()
  }

  expect game.traffic.vessels[..3].map(breaker => breaker.passage.is_empty()) == [true, true, false]
}

test "Narwhal goes the long way to Dalvik when the short one is too crowded" {
  var game = Game(1)
  while game.traffic.now < 1350 {
    steer(edit game, _ => true)
    game.tick()
  }

  expect game.traffic.vessels[narwhal].end() == cell_of(dalvik)
}

test "the pilots deliver everything after a player has left the breakers in the channels" {
  set_time_limit(120s)
  var game = Game(1)
  for (breaker, port) in [(sisu, calf_isle), (ymer, birka), (tarmo, alnes)] {
    cells = game.quickest_way(breaker, fleet.home(breaker), cell_of(port)) else []
    expect game.order(breaker, cells + cells[cells.size - 5..cells.size - 1].reversed())
  }

  run_for(edit game, 12 * hour)
  expect game.traffic.held_against(breaker_count).size == 3
  while not game.is_over() {
    steer(edit game, _ => true)
    game.tick()
  }

  expect game.cargo.delivered() == 288
}

test "the mark stays until the Outer Quay has no more for its port, and pilots still deliver all" {
  set_time_limit(120s)
  var game = Game(1), lookout = Lookout(game)
  for port in [isvik, alnes, lysvik] {
    expect game.cargo.has_more_for(port)
    lookout.watch_a_marking(edit game, port)
    while game.cargo.count_for(port, :quay(outer_quay)) > 0 {
      expect game.first == port and not game.is_over()
      steer(edit game, _ => true)
      lookout.watch_a_minute(edit game)
    }

    expect game.first is none and not game.put_first(port) and game.first is none
  }

  while not game.is_over() {
    steer(edit game, _ => true)
    game.tick()
  }

  expect game.cargo.delivered() == 288
}

test "the pilots deliver everything, though the mark keeps moving and cargoes keep changing" {
  set_time_limit(120s)
  var game = Game(each(2, 7)), rng = random.new(1), changes = 0
  var lookout = Lookout(game)
  while not game.is_over() {
    has_a_new_lane = steer(edit game, _ => true)
    if has_a_new_lane or rng.chance(0.02) {
      lookout.watch_a_marking(edit game, rng.below(12))
      if game.change?.time == game.traffic.now { changes += 1 }
    }

    lookout.watch_a_minute(edit game)
  }

  expect game.cargo.delivered() == 288 and changes >= 10
}

test "a ship at anchor is met in open water, near enough to count as the convoy" (number: u8) {
  frozen = Winter { number }.ice()
  for anchorage in chart.anchorages {
    expect frozen.pack[meeting_place(anchorage)] == 0
    expect steps_between(anchorage, meeting_place(anchorage)) <= convoy_reach
  }
}
