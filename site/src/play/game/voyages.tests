import ../../helpers/games { send }
import ../../helpers/names { birka, cell_of, sisu, tarmo }
import ../../rules/passage { Hull }

test "a ship that has landed crates stays forty minutes, even if her way home is open" {
  var game = Game(1)
  send(edit game, tarmo, cell_of(birka))
  while game.landings.is_empty() { game.tick() }
  landing = game.landings[0]
  expect game.traffic.vessels[landing.ship].passage.first()?.depart == landing.time + 40
}

test "a lane that stops short of every port brings nobody" {
  var game = Game(1)
  send(edit game, sisu, grid.cell_at(22, 23) else 0)
  for id in breaker_count..roster.size { expect game.is_waiting(id) }
}

test "if a winter's ice is thin enough for a strong hull, she sails without any lane" {
  game = Game(248)
  expect game.traffic.vessels.filter(ship => not ship.passage.is_empty()).map(ship => ship.hull)
    == [Hull.strong]
}
