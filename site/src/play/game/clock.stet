// What a minute does: the vessels move, the stores burn, and the ships that moor are served.
part of game

// Moves the game on by a minute.
pub fn Game.tick(edit self) {
  claim every port: Port { has_burned_a_minute((old @stores)[port], @stores[port]) }

  // A landing that's planned stays just as it is until its minute comes.
  claim every id in 0..roster.size {
    if (old self).planned_landing(id) is some(promise) and @traffic.now < promise.time {
      @planned_landing(id) == promise
    }
  }

  for breaker in @traffic.vessels[..breaker_count] {
    if breaker.passage.last() is some(last) and last.arrive <= @traffic.now + 1 {
      @old_lanes.push(Frozen.of(breaker.passage))
    }
  }

  is_expected = @traffic.vessels.map(vessel => not vessel.passage.is_empty())
  @traffic.tick()
  for edit store in @stores { store.burn_a_minute() }
  @serve_arrivals(is_expected)
}

// Unloads and loads each freighter that was expected and has now moored.
fn Game.serve_arrivals(edit self, is_expected: [Bool]) {
  claim are_fair_moves(old @cargo, @cargo, @traffic) and keeps_the_mark(old self, self)
  claim every port: Port { @stores[port].began_with == (old @stores)[port].began_with }
  claim every id in 0..roster.size {
    (old @traffic).vessels[id].passage.is_empty() or is_left_alone(id, old self, self)
  }

  for id in breaker_count..roster.size {
    // Each ship is served once, so no crate is moved twice.
    invariant are_moved_by(0, id, old @cargo, @cargo)

    if is_expected[id] and @traffic.vessels[id].passage.is_empty() { @call_at_harbor(id) }
  }
}
