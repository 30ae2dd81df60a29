// One winter's play, and the rules that hold throughout it. Each of its jobs is a part in game/.
import ../rules/bests { Score }
import ../rules/cargo { Cargo, Crate, Harbor, Port, carries_the_same, outer_quay, port_count }
import ../rules/grid { Cell }
import ../rules/passage { Leg, Vessel }
import ../rules/store { Store, has_burned_a_minute }
import ../rules/traffic { Traffic }
import ../rules/weather { Minute }
import ./captain
import ./chart
import ./fleet { breaker_count, roster }
import ./outlook
import ./route
import ./timetable
import ./winter { Winter }

part game/clock, game/loading, game/marking, game/orders, game/voyages

// `old_lanes` are the passages that breakers have finished, which still show in the ice. Each port
// has its `stores`, and the Outer Quay has none. `first` is the port that the player has put first,
// and `change` is the one that came of their latest marking, if any did.
pub type Game {
  pub readonly winter: Winter,
  pub readonly traffic: Traffic,
  pub readonly cargo: Cargo,
  pub readonly stores: List<Store>,
  pub readonly first: Port? = none,
  pub readonly change: CargoChange? = none,
  pub readonly old_lanes: List<Frozen<List<Leg>>> = [],
  pub readonly landings: List<Landing> = [],
}
  claim @traffic.vessels.size == roster.size
  claim every id in 0..roster.size { @traffic.vessels[id].hull == roster[id].hull }
  // A crate that's aboard is on a freighter of the fleet, and none has more than her hull holds.
  claim every crate in @cargo.crates {
    if crate.place is :aboard(id) { 0 <= id < roster.size and roster[id].hull != :breaker }
  }
  claim every id in 0..roster.size {
    @cargo.count_at(:aboard(id)) <= fleet.capacity(roster[id].hull)
  }
  // All of a ship's crates are for one harbor.
  claim every crate in @cargo.crates {
    every other in @cargo.crates {
      crate.place is not :aboard(_) or other.place != crate.place or other == crate
    }
  }
  // No crate is made or lost, and one only moves between a ship and the harbor where she lies.
  // Only the player's marking puts any back.
  claim every pub method except [put_first] { are_fair_moves(old @cargo, @cargo, @traffic) }
  // A town's stores have had each crate that was landed there, and each minute of the winter.
  claim @stores.size == port_count and every port: Port {
    @stores[port].crates == @cargo.count_at(:delivered(port))
      and @stores[port].lit + @stores[port].dark == @traffic.now
  }
  claim every pub method except [tick] { @stores == old @stores }
  // The Outer Quay has crates for the port that's first, and only the player moves the mark.
  claim if @first is some(port) { @cargo.has_more_for(port) }
  claim every pub method except [put_first] { keeps_the_mark(old self, self) }
  // No order puts off a landing that's planned, or loses it.
  claim every pub method except [tick] { keeps_its_landings(old self, self) }

pub fn Game.new(number: Int) -> Game {
  claim are_fair_moves(Winter { number }.cargo(), result.cargo, result.traffic)
  claim every port: Port {
    result.stores[port].began_with == Winter { number }.stores()[port].began_with
  }

  season = Winter { number }
  var traffic = Traffic(season.ice(), chart.shelters())
  for id, ship in roster { _ = traffic.launch(ship.hull, fleet.home(id)) }

  var game = Game { winter: season, traffic, cargo: season.cargo(), stores: season.stores() }
  game.serve_arrivals(List.filled(roster.size, true))
  game
}

pub fn Game.is_over(self) -> Bool {
  @traffic.now >= winter.length or @cargo.delivered() == @cargo.total
}

pub fn Game.score(self) -> Score {
  Score { dark: @stores.sum(store => store.dark), crates: @cargo.delivered(), finish: @traffic.now }
}

pub fn Game.is_dark(self, harbor: Harbor) -> Bool {
  harbor != outer_quay and @stores[harbor].is_dark()
}

// The rest is what Game's claims go by.

spec fn keeps_the_mark(was: Game, game: Game) -> Bool {
  game.first == was.first
    or (game.first is none and was.first is some(port) and not game.cargo.has_more_for(port))
}

// Each ship is still due to land the same crates in the same harbor, and no later.
spec fn keeps_its_landings(was: Game, game: Game) -> Bool {
  every id in 0..roster.size {
    if was.planned_landing(id) is some(promise) {
      game.planned_landing(id) is some(plan)
        and plan.harbor == promise.harbor
        and plan.crates == promise.crates
        and plan.time <= promise.time
    }
  }
}

spec fn are_fair_moves(was: Cargo, cargo: Cargo, traffic: Traffic) -> Bool {
  cargo.crates.size == was.crates.size
    and every k in 0..cargo.crates.size { is_fair_move(was.crates[k], cargo.crates[k], traffic) }
}

spec fn is_fair_move(was: Crate, crate: Crate, traffic: Traffic) -> Bool {
  crate.bound_for == was.bound_for and match (was.place, crate.place) {
    (:quay(harbor), :aboard(id)) => lies_in(harbor, traffic, id)
    (:aboard(id), :delivered(harbor)) => lies_in(harbor, traffic, id)
    else => crate.place == was.place
  }
}

// She has a berth in the harbor, and hasn't sailed a minute of any passage from there.
spec fn lies_in(harbor: Harbor, traffic: Traffic, id: Int) -> Bool {
  0 <= id < traffic.vessels.size
    and chart.harbor_at(traffic.vessels[id].berth) == harbor
    and every leg in traffic.vessels[id].passage { leg.depart >= traffic.now }
}
