// Putting a port first, and the change of cargo that may come of it.
part of game

// A freighter has put back her crates for one harbor, and loaded some for the port that's first.
pub data CargoChange { ship: Int, put_back: Lot, loaded: Lot, time: Minute }
pub data Lot { bound_for: Harbor, crates: Int }

// Moves the mark, or clears it. If no ship has crates for that port, one may change her cargo.
// Returns false if the Outer Quay has nothing for it.
pub fn Game.put_first(edit self, port: Port?) -> Bool {
  spec was = old self
  claim result == (port is none or (port is some(wanted) and was.cargo.has_more_for(wanted)))
  claim result or identical(self, was)
  claim if result {
    @first == port or (@first is none and port is some(wanted) and not @cargo.has_more_for(wanted))
  }

  // It takes no time, changes one freighter's cargo at most, and delivers nothing.
  claim @traffic.now == was.traffic.now
  claim if result and @change is some(change) {
    is_fair_change(change.ship, was.cargo, @cargo, @traffic)
  } else {
    identical(@cargo, was.cargo) and identical(@traffic, was.traffic)
  }

  // No crate for a town that's dark or in danger is taken off a ship.
  claim every k in 0..@cargo.crates.size {
    was.cargo.crates[k].place is not :aboard(_)
      or @cargo.crates[k] == was.cargo.crates[k]
      or can_wait(was, was.cargo.crates[k].bound_for)
  }

  // Somebody changes just when none of the port's crates are aboard, and there's a ship that may.
  claim if result {
    (@change is not none)
      == (port is some(wanted)
        and (every crate in was.cargo.crates {
          crate.bound_for != wanted or crate.place is not :aboard(_)
        })
        and any id in breaker_count..roster.size { may_change(was, id) })
  }

  claim if result and @change is some(change) {
    is_first_choice(was, change.ship)
      and port is some(wanted)
      and is_loaded_for(wanted, change.ship, @cargo)
  }

  if port is some(wanted) and not @cargo.has_more_for(wanted) { return false }
  @first = port
  @change = none
  if port is some(wanted) and not @cargo.has_aboard_for(wanted) and @ship_to_change() is some(id) {
    @change_cargo(id)
  }

  true
}

// The strongest hull that can change her cargo, and among equals the first in the roster.
fn Game.ship_to_change(self) -> Int? {
  claim if result is some(id) {
    is_first_choice(self, id)
  } else {
    every id in breaker_count..roster.size { not may_change(self, id) }
  }

  var found: Int? = none
  for id in breaker_count..roster.size {
    if found is some(best) and roster[best].hull.limit >= roster[id].hull.limit { continue }
    if @can_change_cargo(id) { found = id }
  }

  found
}

// A town may be counting on a landing that's planned, even if the ship hasn't sailed yet.
fn Game.can_change_cargo(self, id: Int) -> Bool {
  proved require breaker_count <= id < roster.size
  claim result == may_change(self, id)

  ship = @traffic.vessels[id]
  chart.harbor_at(ship.berth) == outer_quay
    and not ship.is_under_way(@traffic.now)
    and @lot_aboard(id) is not none
    and @planned_landing(id) is none
    and not outlook.is_needed(self, id)
}

// She gives up any passage that she had, since it was toward her old port.
fn Game.change_cargo(edit self, id: Int) {
  proved require may_change(self, id) and @first is not none
  claim is_fair_change(id, old @cargo, @cargo, @traffic) and @change?.ship == id
  claim old @first is some(port) and is_loaded_for(port, id, @cargo)
  claim keeps_the_mark(old self, self) and keeps_its_landings(old self, self)
  claim @traffic.now == old @traffic.now

  put_back = @lot_aboard(id) else panic("only a loaded ship changes her cargo")
  had_passage = not @traffic.vessels[id].passage.is_empty()
  if not @traffic.sail(id, []) { panic("a ship that hasn't left can stay where she is") }
  @cargo.put_back(id, outer_quay)
  @load(id, outer_quay)
  loaded = @lot_aboard(id) else panic("the Outer Quay had crates for the port that's first")
  @change = CargoChange { ship: id, put_back, loaded, time: @traffic.now }
  _ = @look_for_passage(id)
  prove lies_in(outer_quay, @traffic, id)
  if had_passage { @rouse_the_waiting() }
}

fn Game.lot_aboard(self, id: Int) -> Lot? {
  Lot { bound_for: try @cargo.next_stop(:aboard(id)), crates: @cargo.count_at(:aboard(id)) }
}

// The rest is what the claims above go by. It's kept apart from the code on purpose, even where the
// two look alike, so that one slip can't change both.

// She lies loaded at the Outer Quay, with no landing planned, for no town that's dark or in danger.
spec fn may_change(game: Game, id: Int) -> Bool {
  breaker_count <= id < roster.size
    and chart.harbor_at(game.traffic.vessels[id].berth) == outer_quay
    and not game.traffic.vessels[id].is_under_way(game.traffic.now)
    and game.planned_landing(id) is none
    and game.cargo.next_stop(:aboard(id)) is some(harbor)
    and can_wait(game, harbor)
}

spec fn can_wait(game: Game, harbor: Harbor) -> Bool {
  every port: Port {
    port != harbor or outlook.of_town(game, port) is :lit | :stocked
  }
}

// No other ship that may change has a stronger hull, or as strong a one and an earlier place.
spec fn is_first_choice(game: Game, id: Int) -> Bool {
  may_change(game, id) and every other in breaker_count..roster.size {
    not may_change(game, other)
      or roster[other].hull.limit < roster[id].hull.limit
      or (roster[other].hull == roster[id].hull and id <= other)
  }
}

// Each crate that has moved has gone between the Outer Quay and this ship, which lies there.
spec fn is_fair_change(id: Int, was: Cargo, cargo: Cargo, traffic: Traffic) -> Bool {
  lies_in(outer_quay, traffic, id)
    and cargo.crates.size == was.crates.size
    and every k in 0..cargo.crates.size {
      cargo.crates[k].bound_for == was.crates[k].bound_for
        and (cargo.crates[k].place == was.crates[k].place
          or (was.crates[k].place == :aboard(id) and cargo.crates[k].place == :quay(outer_quay))
          or (was.crates[k].place == :quay(outer_quay) and cargo.crates[k].place == :aboard(id)))
    }
}

// She has no crates but that port's, and is full unless the Outer Quay has no more of them.
spec fn is_loaded_for(port: Port, id: Int, cargo: Cargo) -> Bool {
  require 0 <= id < roster.size

  (every crate in cargo.crates { crate.place != :aboard(id) or crate.bound_for == port })
    and (cargo.count_at(:aboard(id)) == fleet.capacity(roster[id].hull)
      or not cargo.has_more_for(port))
}
