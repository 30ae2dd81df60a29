// Helpers for the tests that play a game without the page.
import random
import shading { Vec2 }
import ../play/draft { Draft }
import ../play/game { Game }
import ../rules/grid { Cell, cell_count }
import ./names { birka, cell_of, tarmo }

// The page opens with Tarmo on its way to Birka. Narwhal follows, and lands there in minute 171.
pub fn opening() -> Game {
  var game = Game(1)
  send(edit game, tarmo, cell_of(birka))
  game
}

pub fn run_for(edit game: Game, minutes: Int) {
  for _ in 0..minutes { game.tick() }
}

// Orders a breaker on from the end of its lane, by the quickest way.
pub fn send(edit game: Game, breaker: Int, to: Cell) {
  from = game.traffic.vessels[breaker].end()
  expect game.order(breaker, game.quickest_way(breaker, from, to) else [])
}

// The game after a click on a point, which sends the breaker on from the end of its lane.
pub fn clicked(game: Game, breaker: Int, point: Vec2) -> Game {
  var lane = Draft(game, breaker, false)
  lane.reach(point)
  lane.outcome
}

// The lane that's drawn by a drag from a breaker's hull straight to a point.
pub fn dragged(game: Game, breaker: Int, point: Vec2) -> Draft {
  var lane = Draft(game, breaker, true)
  lane.reach(point)
  lane
}

// Where a random order sends a breaker. That's mostly to one of the first `harbors`, and if it
// `stops_in_channels`, it's often onto a way that some vessel has planned.
pub fn somewhere(game: Game, edit rng: random.Rng, stops_in_channels: Bool, harbors: Int) -> Cell {
  planned = game.traffic.vessels.flat_map(vessel => vessel.passage)
  if stops_in_channels and not planned.is_empty() and rng.chance(0.5) {
    return planned[rng.below(planned.size)].to
  }

  if rng.chance(0.7) { cell_of(rng.below(harbors)) } else { rng.below(cell_count) }
}
