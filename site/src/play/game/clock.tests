import ../../helpers/games { opening, run_for }
import ../../helpers/names { birka }
import ../../rules/weather { hour }

test "the winter ends after eight days" {
  var game = Game(1)
  run_for(edit game, 192 * hour - 1)
  expect not game.is_over()
  game.tick()
  expect game.is_over()
}

test "with no orders, Birka gets six crates, and the towns are dark for 1,680 hours in all" {
  var game = opening()
  run_for(edit game, 171)
  expect game.stores[birka].left == 97 * hour + 9
  while not game.is_over() { game.tick() }
  expect game.stores.map(store => store.dark)
    == [168, 92, 160, 156, 152, 148, 144, 140, 136, 132, 128, 124].map(hours => hours * hour)
  expect game.score() == Score { dark: 1680 * hour, crates: 12, finish: 192 * hour }
}

test "a town whose crates land in the very minute that its stores run out has no dark time" {
  (minutes, dark) = each((172, 0), (171, 0), (170, 1))
  var game = opening()
  set_stores(edit game, birka, minutes)
  for _ in 0..200 {
    game.tick()
    expect game.is_dark(birka) == (minutes <= game.traffic.now < 171)
  }

  expect game.stores[birka].dark == dark
}
