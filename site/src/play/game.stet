// One winter's play: orders for the breakers, and the freighters' comings and goings.
import ../rules/bests { Score }
import ../rules/cargo { Cargo, Crate, Harbor, Port, carries_the_same, outer_quay, port_count }
import ../rules/grid { Cell }
import ../rules/passage { Leg, Vessel }
import ../rules/store { Store, has_burned_a_minute }
import ../rules/traffic { Traffic }
import ../rules/weather { Minute }
import ./captain
import ./chart
import ./fleet { breaker_count, roster }
import ./outlook
import ./route
import ./timetable
import ./winter { Winter }

const minutes_to_unload = 40

// A freighter has delivered this many crates, or is due to.
pub data Landing { ship: Int, harbor: Harbor, crates: Int, time: Minute }

// A freighter has put back her crates for one harbor, and loaded some for the port that's first.
pub data CargoChange { ship: Int, put_back: Lot, loaded: Lot, time: Minute }
pub data Lot { bound_for: Harbor, crates: Int }

// `old_lanes` are the passages that breakers have finished, which still show in the ice. Each port
// has its `stores`, and the Outer Quay has none. `first` is the port that the player has put first,
// and `change` is the one that came of their latest marking, if any did.
pub type Game {
  pub readonly winter: Winter,
  pub readonly traffic: Traffic,
  pub readonly cargo: Cargo,
  pub readonly stores: List<Store>,
  pub readonly first: Port? = none,
  pub readonly change: CargoChange? = none,
  pub readonly old_lanes: List<Frozen<List<Leg>>> = [],
  pub readonly landings: List<Landing> = [],
}
  claim @traffic.vessels.size == roster.size
  claim every id in 0..roster.size { @traffic.vessels[id].hull == roster[id].hull }
  // A crate that's aboard is on a freighter of the fleet, and none has more than her hull holds.
  claim every crate in @cargo.crates {
    if crate.place is :aboard(id) { 0 <= id < roster.size and roster[id].hull != :breaker }
  }
  claim every id in 0..roster.size {
    @cargo.count_at(:aboard(id)) <= fleet.capacity(roster[id].hull)
  }
  // All of a ship's crates are for one harbor.
  claim every crate in @cargo.crates {
    every other in @cargo.crates {
      crate.place is not :aboard(_) or other.place != crate.place or other == crate
    }
  }
  // No crate is made or lost, and one only moves between a ship and the harbor where she lies.
  // Only the player's marking puts any back.
  claim every pub method except [put_first] { are_fair_moves(old @cargo, @cargo, @traffic) }
  // A town's stores have had each crate that was landed there, and each minute of the winter.
  claim @stores.size == port_count and every port: Port {
    @stores[port].crates == @cargo.count_at(:delivered(port))
      and @stores[port].lit + @stores[port].dark == @traffic.now
  }
  claim every pub method except [tick] { @stores == old @stores }
  // The Outer Quay has crates for the port that's first, and only the player moves the mark.
  claim if @first is some(port) { @cargo.has_more_for(port) }
  claim every pub method except [put_first] { keeps_the_mark(old self, self) }
  // No order puts off a landing that's planned, or loses it.
  claim every pub method except [tick] { keeps_its_landings(old self, self) }

spec fn keeps_the_mark(was: Game, game: Game) -> Bool {
  game.first == was.first
    or (game.first is none and was.first is some(port) and not game.cargo.has_more_for(port))
}

// Each ship is still due to land the same crates in the same harbor, and no later.
spec fn keeps_its_landings(was: Game, game: Game) -> Bool {
  every id in 0..roster.size {
    if was.planned_landing(id) is some(promise) {
      game.planned_landing(id) is some(plan)
        and plan.harbor == promise.harbor
        and plan.crates == promise.crates
        and plan.time <= promise.time
    }
  }
}

spec fn are_fair_moves(was: Cargo, cargo: Cargo, traffic: Traffic) -> Bool {
  cargo.crates.size == was.crates.size
    and every k in 0..cargo.crates.size { is_fair_move(was.crates[k], cargo.crates[k], traffic) }
}

spec fn is_fair_move(was: Crate, crate: Crate, traffic: Traffic) -> Bool {
  crate.bound_for == was.bound_for and match (was.place, crate.place) {
    (:quay(harbor), :aboard(id)) => lies_in(harbor, traffic, id)
    (:aboard(id), :delivered(harbor)) => lies_in(harbor, traffic, id)
    else => crate.place == was.place
  }
}

// Each crate that has moved has gone between the Outer Quay and this ship, which lies there.
spec fn is_fair_change(id: Int, was: Cargo, cargo: Cargo, traffic: Traffic) -> Bool {
  lies_in(outer_quay, traffic, id)
    and cargo.crates.size == was.crates.size
    and every k in 0..cargo.crates.size {
      cargo.crates[k].bound_for == was.crates[k].bound_for
        and (cargo.crates[k].place == was.crates[k].place
          or (was.crates[k].place == :aboard(id) and cargo.crates[k].place == :quay(outer_quay))
          or (was.crates[k].place == :quay(outer_quay) and cargo.crates[k].place == :aboard(id)))
    }
}

// She has a berth in the harbor, and hasn't sailed a minute of any passage from there.
spec fn lies_in(harbor: Harbor, traffic: Traffic, id: Int) -> Bool {
  0 <= id < traffic.vessels.size
    and chart.harbor_at(traffic.vessels[id].berth) == harbor
    and every leg in traffic.vessels[id].passage { leg.depart >= traffic.now }
}

pub fn Game.new(number: Int) -> Game {
  claim are_fair_moves(Winter { number }.cargo(), result.cargo, result.traffic)
  claim every port: Port {
    result.stores[port].began_with == Winter { number }.stores()[port].began_with
  }

  season = Winter { number }
  var traffic = Traffic(season.ice(), chart.shelters())
  for id, ship in roster { _ = traffic.launch(ship.hull, fleet.home(id)) }

  var game = Game { winter: season, traffic, cargo: season.cargo(), stores: season.stores() }
  game.serve_arrivals(List.filled(roster.size, true))
  game
}

pub fn Game.is_over(self) -> Bool {
  @traffic.now >= winter.length or @cargo.delivered() == @cargo.total
}

pub fn Game.score(self) -> Score {
  Score { dark: @stores.sum(store => store.dark), crates: @cargo.delivered(), finish: @traffic.now }
}

pub fn Game.is_dark(self, harbor: Harbor) -> Bool {
  harbor != outer_quay and @stores[harbor].is_dark()
}

// A freighter goes where its crates are going, or home if it's empty. It's none once it's there.
pub fn Game.bound_for(self, id: Int) -> Harbor? {
  if id < breaker_count { return none }
  if @cargo.next_stop(:aboard(id)) is some(harbor) { return harbor }
  if @traffic.vessels[id].berth == fleet.home(id) { none } else { outer_quay }
}

pub fn Game.goal(self, id: Int) -> Cell? {
  harbor = try @bound_for(id)
  if harbor == outer_quay { fleet.home(id) } else { chart.harbors[harbor].cell }
}

// What a freighter will land, if her passage goes all the way before the winter ends.
pub fn Game.planned_landing(self, id: Int) -> Landing? {
  last = try @traffic.vessels[id].passage.last()
  harbor = try @cargo.next_stop(:aboard(id))
  if @goal(id) != last.to or last.arrive > winter.length { return none }
  Landing { ship: id, harbor, crates: @cargo.count_for(harbor, :aboard(id)), time: last.arrive }
}

// Whether a vessel has a passage, and will moor at the end of it by the winter's last minute.
pub fn Game.moors_in_time(self, id: Int) -> Bool {
  @traffic.vessels[id].passage.last() is some(last) and last.arrive <= winter.length
}

// Whether a freighter has somewhere to go, and no way to get there.
pub fn Game.is_waiting(self, id: Int) -> Bool {
  @traffic.vessels[id].passage.is_empty() and @bound_for(id) is not none
}

// Whether any freighter is waiting for a way to this harbor.
pub fn Game.is_awaited(self, harbor: Harbor) -> Bool {
  for id in breaker_count..roster.size {
    if @is_waiting(id) and @bound_for(id) == harbor { return true }
  }

  false
}

// A breaker's quickest way between two cells, past the others that have stopped in the ice.
pub fn Game.quickest_way(self, breaker: Int, from: Cell, to: Cell) -> List<Cell>? {
  route.quickest(@traffic.ice, @traffic.now, from, to, held: @traffic.held_against(breaker))
}

// Sends a breaker along these cells, from the end of the lane that it already has. Every captain
// who is waiting then thinks again. Returns false if the breaker can't go that way.
pub fn Game.order(edit self, breaker: Int, cells: [Cell]) -> Bool {
  claim if result {
    goes_on_along(cells, (old @traffic).vessels[breaker], @traffic.vessels[breaker])
  } else {
    identical(self, old self)
  }

  claim @traffic.now == old @traffic.now and identical(@cargo, old @cargo)

  free_at = max(@traffic.vessels[breaker].passage.last()?.arrive else 0, @traffic.now)
  legs = timetable.along(cells, @traffic, breaker, free_at) else return false
  if legs.is_empty() or not @traffic.extend_lane(breaker, legs) { return false }
  var has_made_room = false
  for id in breaker_count..roster.size {
    invariant keeps_its_landings(old self, self)
    invariant goes_on_along(cells, (old @traffic).vessels[breaker], @traffic.vessels[breaker])

    had_passage = not @traffic.vessels[id].passage.is_empty()
    if @look_for_passage(id) and had_passage { has_made_room = true }
  }

  if has_made_room { @rouse_the_waiting() }
  true
}

// The breaker has the lane that it had, and then a leg to each of the cells after the first.
pub spec fn goes_on_along(cells: [Cell], was: Vessel, breaker: Vessel) -> Bool {
  was.passage.is_prefix_of(breaker.passage)
    and breaker.passage.size == was.passage.size + cells.size - 1
    and every k in 1..cells.size { breaker.passage[was.passage.size + k - 1].to == cells[k] }
}

pub fn Game.recall(edit self, breaker: Int) {
  if not @traffic.can_recall(breaker) { return }
  @traffic.recall(breaker)
  @rouse_the_waiting()
}

// Moves the mark, or clears it. If no ship has crates for that port, one may change her cargo.
// Returns false if the Outer Quay has nothing for it.
pub fn Game.put_first(edit self, port: Port?) -> Bool {
  spec was = old self
  claim result == (port is none or (port is some(wanted) and was.cargo.has_more_for(wanted)))
  claim result or identical(self, was)
  claim if result {
    @first == port or (@first is none and port is some(wanted) and not @cargo.has_more_for(wanted))
  }

  // It takes no time, changes one freighter's cargo at most, and delivers nothing.
  claim @traffic.now == was.traffic.now
  claim if result and @change is some(change) {
    is_fair_change(change.ship, was.cargo, @cargo, @traffic)
  } else {
    identical(@cargo, was.cargo) and identical(@traffic, was.traffic)
  }

  // No crate for a town that's dark or in danger is taken off a ship.
  claim every k in 0..@cargo.crates.size {
    was.cargo.crates[k].place is not :aboard(_)
      or @cargo.crates[k] == was.cargo.crates[k]
      or can_wait(was, was.cargo.crates[k].bound_for)
  }

  // Somebody changes just when none of the port's crates are aboard, and there's a ship that may.
  claim if result {
    (@change is not none)
      == (port is some(wanted)
        and (every crate in was.cargo.crates {
          crate.bound_for != wanted or crate.place is not :aboard(_)
        })
        and any id in breaker_count..roster.size { may_change(was, id) })
  }

  claim if result and @change is some(change) {
    is_first_choice(was, change.ship)
      and port is some(wanted)
      and is_loaded_for(wanted, change.ship, @cargo)
  }

  if port is some(wanted) and not @cargo.has_more_for(wanted) { return false }
  @first = port
  @change = none
  if port is some(wanted) and not @cargo.has_aboard_for(wanted) and @ship_to_change() is some(id) {
    @change_cargo(id)
  }

  true
}

// She lies loaded at the Outer Quay, with no landing planned, for no town that's dark or in danger.
spec fn may_change(game: Game, id: Int) -> Bool {
  breaker_count <= id < roster.size
    and chart.harbor_at(game.traffic.vessels[id].berth) == outer_quay
    and not game.traffic.vessels[id].is_under_way(game.traffic.now)
    and game.planned_landing(id) is none
    and game.cargo.next_stop(:aboard(id)) is some(harbor)
    and can_wait(game, harbor)
}

spec fn can_wait(game: Game, harbor: Harbor) -> Bool {
  every port: Port {
    port != harbor or outlook.of_town(game, port) is :lit | :stocked
  }
}

// No other ship that may change has a stronger hull, or as strong a one and an earlier place.
spec fn is_first_choice(game: Game, id: Int) -> Bool {
  may_change(game, id) and every other in breaker_count..roster.size {
    not may_change(game, other)
      or roster[other].hull.limit < roster[id].hull.limit
      or (roster[other].hull == roster[id].hull and id <= other)
  }
}

// She has no crates but that port's, and is full unless the Outer Quay has no more of them.
spec fn is_loaded_for(port: Port, id: Int, cargo: Cargo) -> Bool {
  require 0 <= id < roster.size

  (every crate in cargo.crates { crate.place != :aboard(id) or crate.bound_for == port })
    and (cargo.count_at(:aboard(id)) == fleet.capacity(roster[id].hull)
      or not cargo.has_more_for(port))
}

// The strongest hull that can change her cargo, and among equals the first in the roster.
fn Game.ship_to_change(self) -> Int? {
  claim if result is some(id) {
    is_first_choice(self, id)
  } else {
    every id in breaker_count..roster.size { not may_change(self, id) }
  }

  var found: Int? = none
  for id in breaker_count..roster.size {
    if found is some(best) and roster[best].hull.limit >= roster[id].hull.limit { continue }
    if @can_change_cargo(id) { found = id }
  }

  found
}

// A town may be counting on a landing that's planned, even if the ship hasn't sailed yet.
fn Game.can_change_cargo(self, id: Int) -> Bool {
  proved require breaker_count <= id < roster.size
  claim result == may_change(self, id)

  ship = @traffic.vessels[id]
  chart.harbor_at(ship.berth) == outer_quay
    and not ship.is_under_way(@traffic.now)
    and @lot_aboard(id) is not none
    and @planned_landing(id) is none
    and not outlook.is_needed(self, id)
}

// She gives up any passage that she had, since it was toward her old port.
fn Game.change_cargo(edit self, id: Int) {
  proved require may_change(self, id) and @first is not none
  claim is_fair_change(id, old @cargo, @cargo, @traffic) and @change?.ship == id
  claim old @first is some(port) and is_loaded_for(port, id, @cargo)
  claim keeps_the_mark(old self, self) and keeps_its_landings(old self, self)
  claim @traffic.now == old @traffic.now

  put_back = @lot_aboard(id) else panic("only a loaded ship changes her cargo")
  had_passage = not @traffic.vessels[id].passage.is_empty()
  if not @traffic.sail(id, []) { panic("a ship that hasn't left can stay where she is") }
  @cargo.put_back(id, outer_quay)
  @load(id, outer_quay)
  loaded = @lot_aboard(id) else panic("the Outer Quay had crates for the port that's first")
  @change = CargoChange { ship: id, put_back, loaded, time: @traffic.now }
  _ = @look_for_passage(id)
  prove lies_in(outer_quay, @traffic, id)
  if had_passage { @rouse_the_waiting() }
}

fn Game.lot_aboard(self, id: Int) -> Lot? {
  Lot { bound_for: try @cargo.next_stop(:aboard(id)), crates: @cargo.count_at(:aboard(id)) }
}

// A passage or a lane that has been given up may have been all that was in a captain's way.
fn Game.rouse_the_waiting(edit self) {
  claim every id in 0..breaker_count { @traffic.vessels[id] == (old @traffic).vessels[id] }
  claim keeps_its_landings(old self, self)
  claim has_moved_nobody(old @traffic, @traffic)

  for id in breaker_count..roster.size {
    invariant has_moved_nobody(old @traffic, @traffic)

    if @is_waiting(id) { _ = @look_for_passage(id) }
  }
}

// No time has passed, and any vessel that has a new passage has yet to sail a minute of it.
spec fn has_moved_nobody(was: Traffic, traffic: Traffic) -> Bool {
  traffic.now == was.now
    and traffic.vessels.size == was.vessels.size
    and every id in 0..was.vessels.size {
      traffic.vessels[id].berth == was.vessels[id].berth
        and (traffic.vessels[id] == was.vessels[id]
          or every leg in traffic.vessels[id].passage { leg.depart >= traffic.now })
    }
}

// Moves the game on by a minute.
pub fn Game.tick(edit self) {
  claim every port: Port { has_burned_a_minute((old @stores)[port], @stores[port]) }

  // A landing that's planned stays just as it is until its minute comes.
  claim every id in 0..roster.size {
    if (old self).planned_landing(id) is some(promise) and @traffic.now < promise.time {
      @planned_landing(id) == promise
    }
  }

  for breaker in @traffic.vessels[..breaker_count] {
    if breaker.passage.last() is some(last) and last.arrive <= @traffic.now + 1 {
      @old_lanes.push(Frozen.of(breaker.passage))
    }
  }

  is_expected = @traffic.vessels.map(vessel => not vessel.passage.is_empty())
  @traffic.tick()
  for edit store in @stores { store.burn_a_minute() }
  @serve_arrivals(is_expected)
}

// Unloads and loads each freighter that was expected and has now moored.
fn Game.serve_arrivals(edit self, is_expected: [Bool]) {
  claim are_fair_moves(old @cargo, @cargo, @traffic) and keeps_the_mark(old self, self)
  claim every port: Port { @stores[port].began_with == (old @stores)[port].began_with }
  claim every id in 0..roster.size {
    (old @traffic).vessels[id].passage.is_empty() or is_left_alone(id, old self, self)
  }

  for id in breaker_count..roster.size {
    // Each ship is served once, so no crate is moved twice.
    invariant are_moved_by(0, id, old @cargo, @cargo)

    if is_expected[id] and @traffic.vessels[id].passage.is_empty() { @call_at_harbor(id) }
  }
}

// A ship has the same passage and the same cargo.
spec fn is_left_alone(id: Int, was: Game, game: Game) -> Bool {
  require 0 <= id < roster.size

  game.traffic.vessels[id] == was.traffic.vessels[id]
    and carries_the_same(id, was.cargo, game.cargo)
}

// Every crate that has moved was put on or taken off a ship whose id is in `from..until`.
spec fn are_moved_by(from: Int, until: Int, was: Cargo, cargo: Cargo) -> Bool {
  cargo.crates.size == was.crates.size and every k in 0..cargo.crates.size {
    cargo.crates[k] == was.crates[k]
      or (cargo.crates[k].place is :aboard(id) and from <= id < until)
      or (was.crates[k].place is :aboard(id) and from <= id < until)
  }
}

fn Game.call_at_harbor(edit self, id: Int) {
  proved require 0 <= id < roster.size and @traffic.vessels[id].passage.is_empty()
  claim are_fair_moves(old @cargo, @cargo, @traffic)
    and are_moved_by(id, id + 1, old @cargo, @cargo)
  claim @traffic.now == old @traffic.now
  claim every other in 0..roster.size { other == id or is_left_alone(other, old self, self) }

  harbor = chart.harbor_at(@traffic.vessels[id].berth) else panic("every shelter is in a harbor")
  crates = @cargo.count_for(harbor, :aboard(id))
  @cargo.unload(id, harbor)
  if crates > 0 {
    @landings.push(Landing { ship: id, harbor, crates, time: @traffic.now })
    if harbor != outer_quay { @stores[harbor].take_in(crates) }
  }

  @load(id, harbor)
  _ = @look_for_passage(id)
}

fn Game.load(edit self, id: Int, harbor: Harbor) {
  bound_for = (@cargo.next_stop(:aboard(id)) else @next_to_load(harbor)) else return
  @cargo.load(id, fleet.capacity(roster[id].hull), harbor, bound_for)
  if @first is some(port) and not @cargo.has_more_for(port) { @first = none }
}

// Whose crates an empty freighter takes on in a harbor.
fn Game.next_to_load(self, harbor: Harbor) -> Harbor? {
  if harbor == outer_quay and @first is some(port) { return port }
  @cargo.next_stop(:quay(harbor))
}

// Returns true if she takes a new one.
fn Game.look_for_passage(edit self, id: Int) -> Bool {
  claim keeps_its_landings(old self, self)

  if @traffic.vessels[id].is_under_way(@traffic.now) { return false }
  goal = @goal(id) else return false
  unloaded = @landings
    .last_where(landing => landing.ship == id)
    .map(landing => landing.time + minutes_to_unload)
  captain.set_sail(edit @traffic, id, goal, max(@traffic.now, unloaded else 0))
}
