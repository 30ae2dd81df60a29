// Games of random orders, recalls and marks, with the lookout watching.
import random
import ../helpers/games { somewhere }
import ../rules/grid { steps_between }
import ../rules/weather { hour }
import ./fleet { breaker_count, roster }
import ./game { Game }
import ./lookout { Lookout }

fn give_random_orders(seed: u8, stops_in_channels: Bool = false) {
  var game = Game(seed), rng = random.new(seed), marks = random.stream(seed, 2)
  var lookout = Lookout(game)
  for _ in 0..16 {
    breaker = rng.below(breaker_count)
    before = copy game
    if rng.chance(0.5) { game.recall(breaker) }
    lookout.hail_the_waiting(game)
    to = somewhere(game, edit rng, stops_in_channels, 13)
    from = game.traffic.vessels[breaker].end()
    if game.quickest_way(breaker, from, to) is some(cells) and from != to {
      is_taken = game.traffic.ice.pack[to] > 0 and game.traffic.vessels.any(it => it.end() == to)
      expect game.order(breaker, cells) == not is_taken
    }

    nobody_is_set_back(before, game)
    if marks.chance(0.3) { lookout.watch_a_marking(edit game, marks.below(12)) }
    for _ in 0..rng.below(3 * hour) { lookout.watch_a_minute(edit game) }
  }

  lookout.agrees_with(game)
}

// A ship that had a passage keeps it, unless she has chosen one that ends nearer her goal, or
// sooner.
fn nobody_is_set_back(before: Game, game: Game) {
  for id in breaker_count..roster.size {
    (had, has) = (before.traffic.vessels[id].passage, game.traffic.vessels[id].passage)
    if had.is_empty() or has == had { continue }
    goal = game.goal(id) else panic("a ship with a passage has a goal")
    (old_end, end) = (had[had.size - 1], has.last() else panic("she has lost her passage"))
    expect (steps_between(end.to, goal), end.arrive)
      < (steps_between(old_end.to, goal), old_end.arrive)
  }
}

test "no ship comes to harm however the breakers are sent and recalled" (seed: u8) {
  set_time_limit(120s)
  give_random_orders(seed)
}

test "the random orders that once left a captain waiting beside an open passage" {
  set_time_limit(120s)
  give_random_orders(each(26, 38, 48, 64, 89, 105, 189, 205, 216, 248))
}

test "no ship comes to harm when breakers are sent to stop in the way" {
  set_time_limit(120s)
  give_random_orders(u8(each(0..24)), stops_in_channels: true)
}
