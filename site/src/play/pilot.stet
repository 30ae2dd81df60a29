// The pilots, who steer the breakers when the player would rather watch. They only plan one errand
// at a time, so a player who strings ports together can do better.
import shading { vec2 }
import ../rules/grid { Cell, steps_between }
import ../rules/weather { hour }
import ./chart
import ./fleet { breaker_count, roster }
import ./game { Game }

const errands_tried = 3
const minutes_between_turns = 20

// Call this each minute. The breakers take turns, which spreads the thinking over several frames.
pub fn steer(edit game: Game, is_piloted: fn(Int) -> Bool) {
  if game.traffic.now % minutes_between_turns != 0 { return }
  breaker = (game.traffic.now / minutes_between_turns + 1) % breaker_count
  if not is_piloted(breaker) or not is_free(game, breaker) { return }
  if best_lane(game, breaker) is some(cells) { _ = game.order(breaker, cells) }
}

// A breaker waits for its convoy to come in, so that it can lead it out again.
fn is_free(game: Game, breaker: Int) -> Bool {
  ours = game.traffic.vessels[breaker]
  ours.passage.is_empty() and not game.traffic.vessels[breaker_count..].any(freighter => {
    freighter.passage.last() is some(last)
      and steps_between(last.to, ours.berth) <= 8
      and last.arrive <= game.traffic.now + 2 * hour
  })
}

// Tries a lane for each of the nearest errands, and keeps the one that does the most good.
fn best_lane(game: Game, breaker: Int) -> List<Cell>? {
  berth = game.traffic.vessels[breaker].berth
  var errands = errands_waiting(game).sorted_by(((from, _)) => steps_between(berth, from))
  errands.truncate(errands_tried)
  var best: List<Cell>? = none, best_worth = 0
  for (from, to) in errands {
    fetch = game.quickest_way(breaker, berth, from) else continue
    escort = game.quickest_way(breaker, from, to) else continue
    cells = fetch + escort[1..]
    worth = worth_of(game, breaker, cells)
    if worth > best_worth { (best, best_worth) = (cells, worth) }
  }

  best
}

// Where each waiting freighter has to be met, and where it can be left.
fn errands_waiting(game: Game) -> List<(Cell, Cell)> {
  var errands = List<(Cell, Cell)>()
  for id in breaker_count..roster.size {
    if game.is_waiting(id) and game.goal(id) is some(goal) {
      errands.push((meeting_place(game.traffic.vessels[id].berth), meeting_place(goal)))
    }
  }

  errands
}

// A ship at anchor is met where the ice begins.
fn meeting_place(shelter: Cell) -> Cell {
  if chart.anchorages.has(shelter) {
    grid.cell_under(vec2(13.3, grid.center(shelter).y))
  } else {
    shelter
  }
}

// How much nearer their goals a lane would bring the freighters, for each cell of its length.
fn worth_of(game: Game, breaker: Int, cells: [Cell]) -> Int {
  var trial = copy game
  if not trial.order(breaker, cells) { return 0 }
  (steps_left(game) - steps_left(trial)) * 1000 / cells.size
}

fn steps_left(game: Game) -> Int {
  var steps = 0
  for id, vessel in game.traffic.vessels {
    if game.goal(id) is some(goal) { steps += steps_between(vessel.end(), goal) }
  }

  steps
}
