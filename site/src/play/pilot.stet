// The pilots, who steer the breakers when the player would rather watch. They only plan one errand
// at a time, so a player who strings ports together can do better.
import shading { vec2 }
import ../rules/grid { Cell, steps_between }
import ../rules/weather { hour }
import ./chart
import ./fleet { breaker_count, roster }
import ./game { Game }
import ./outlook { is_needed }

const errands_tried = 3
const minutes_between_turns = 20

// A passage that lands crates at a town that's dark or in danger is worth this many of any other.
const urgency = 20

// Ships at anchor are met this far east, which is just short of where the pack can begin in any
// winter. So a breaker that stops there is in open water, and blocks nothing.
const meeting_line: F32 = 13.3

// A ship counts as a breaker's convoy if she's soon to moor within this many cells of it. The far
// rank of anchorages is six cells from the meeting line, and this takes in the neighbors too.
const convoy_reach = 8
const longest_wait_for_a_convoy = 2 * hour

// Call this each minute. The breakers take turns, which spreads the thinking over several frames.
// Returns true if a pilot gave a lane.
pub fn steer(edit game: Game, is_piloted: fn(Int) -> Bool) -> ignorable Bool {
  if game.traffic.now % minutes_between_turns != 0 { return false }
  breaker = (game.traffic.now / minutes_between_turns + 1) % breaker_count
  if not is_piloted(breaker) or not is_free(game, breaker) { return false }
  cells = best_lane(game, breaker) else return false
  game.order(breaker, cells)
}

// A breaker waits for its convoy to come in, so that it can lead it out again.
fn is_free(game: Game, breaker: Int) -> Bool {
  ours = game.traffic.vessels[breaker]
  ours.passage.is_empty() and not game.traffic.vessels[breaker_count..].any(freighter => {
    freighter.passage.last() is some(last)
      and steps_between(last.to, ours.berth) <= convoy_reach
      and last.arrive <= game.traffic.now + longest_wait_for_a_convoy
  })
}

// Tries a lane for each of the nearest errands, and for the nearest that are urgent, and keeps the
// one that does the most good.
fn best_lane(game: Game, breaker: Int) -> List<Cell>? {
  berth = game.traffic.vessels[breaker].berth
  var errands = List<Errand>(), urgent = 0
  for k, errand in errands_waiting(game).sorted_by(it => steps_between(berth, it.from)) {
    if errand.is_urgent { urgent += 1 }
    if k < errands_tried or (errand.is_urgent and urgent <= errands_tried) { errands.push(errand) }
  }

  var best: List<Cell>? = none, best_worth = 0
  for Errand { from, to, .. } in errands {
    fetch = game.quickest_way(breaker, berth, from) else continue
    escort = game.quickest_way(breaker, from, to) else continue
    cells = fetch + escort[1..]
    worth = worth_of(game, breaker, cells)
    if worth > best_worth { (best, best_worth) = (cells, worth) }
  }

  best
}

// Where a waiting freighter has to be met, and where it can be left.
data Errand { from: Cell, to: Cell, is_urgent: Bool }

fn errands_waiting(game: Game) -> List<Errand> {
  var errands = List<Errand>()
  for id in breaker_count..roster.size {
    if game.is_waiting(id) and game.goal(id) is some(goal) {
      errands.push(Errand {
        from: meeting_place(game.traffic.vessels[id].berth),
        to: meeting_place(goal),
        is_urgent: is_needed(game, id),
      })
    }
  }

  errands
}

// A ship at anchor is met due east of her, at the ice edge, and one in a port is met there.
fn meeting_place(shelter: Cell) -> Cell {
  if chart.anchorages.has(shelter) {
    grid.cell_under(vec2(meeting_line, grid.center(shelter).y))
  } else {
    shelter
  }
}

// How much nearer their goals a lane would bring the freighters, for each cell of its length.
fn worth_of(game: Game, breaker: Int, cells: [Cell]) -> Int {
  var trial = copy game
  if not trial.order(breaker, cells) { return 0 }
  var steps = 0
  for id, vessel in game.traffic.vessels {
    goal = game.goal(id) else continue
    end = trial.traffic.vessels[id].end()
    nearer = steps_between(vessel.end(), goal) - steps_between(end, goal)
    steps += if trial.goes_all_the_way(id) and is_needed(game, id) {
      nearer * urgency
    } else {
      nearer
    }
  }

  steps * 1000 / cells.size
}
