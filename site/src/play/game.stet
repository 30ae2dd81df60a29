// One winter's play: orders for the breakers, and the freighters' comings and goings.
import ../rules/cargo { Cargo, Harbor, ice_edge }
import ../rules/grid { Cell }
import ../rules/passage { Leg }
import ../rules/traffic { Traffic }
import ../rules/weather { Minute }
import ./captain
import ./chart
import ./fleet { breaker_count, roster }
import ./timetable
import ./winter { Winter }

const minutes_to_unload = 40

// A freighter has delivered this many crates.
pub data Landing { ship: Int, harbor: Harbor, crates: Int, time: Minute }

// `old_lanes` are the passages that breakers have finished, which still show in the ice.
pub type Game {
  pub readonly winter: Winter,
  pub readonly traffic: Traffic,
  pub readonly cargo: Cargo,
  pub readonly old_lanes: List<Frozen<List<Leg>>> = [],
  pub readonly landings: List<Landing> = [],
}

pub fn Game.new(number: Int) -> Game {
  season = Winter { number }
  var game = Game {
    winter: season,
    traffic: Traffic(season.ice(), chart.shelters()),
    cargo: season.cargo(),
  }

  for id, ship in roster {
    _ = game.traffic.launch(ship.hull, fleet.home(id))
    game.load(id, ice_edge)
  }

  game.rouse_the_waiting()
  game
}

pub fn Game.is_over(self) -> Bool {
  @traffic.now >= winter.length or @cargo.delivered() == @cargo.total
}

// A freighter goes where its crates are going, or home if it's empty. It's none once it's there.
pub fn Game.bound_for(self, id: Int) -> Harbor? {
  if id < breaker_count { return none }
  if @cargo.next_stop(:aboard(id)) is some(harbor) { return harbor }
  if @traffic.vessels[id].berth == fleet.home(id) { none } else { ice_edge }
}

pub fn Game.goal(self, id: Int) -> Cell? {
  harbor = try @bound_for(id)
  if harbor == ice_edge { fleet.home(id) } else { chart.harbors[harbor].cell }
}

// Whether a freighter has somewhere to go, and no way to get there.
pub fn Game.is_waiting(self, id: Int) -> Bool {
  @traffic.vessels[id].passage.is_empty() and @bound_for(id) is not none
}

// Whether any freighter is waiting for a way to this harbor.
pub fn Game.is_awaited(self, harbor: Harbor) -> Bool {
  for id in breaker_count..roster.size {
    if @is_waiting(id) and @bound_for(id) == harbor { return true }
  }

  false
}

// Sends a breaker along these cells, from the end of the lane that it already has. Every captain
// who is waiting then thinks again. Returns false if the breaker can't go that way.
pub fn Game.order(edit self, breaker: Int, cells: [Cell]) -> Bool {
  free_at = max(@traffic.vessels[breaker].passage.last()?.arrive else 0, @traffic.now)
  legs = timetable.along(cells, @traffic, breaker, free_at) else return false
  if legs.is_empty() or not @traffic.extend_lane(breaker, legs) { return false }
  var has_made_room = false
  for id in breaker_count..roster.size {
    had_passage = not @traffic.vessels[id].passage.is_empty()
    if @look_for_passage(id) and had_passage { has_made_room = true }
  }

  if has_made_room { @rouse_the_waiting() }
  true
}

pub fn Game.recall(edit self, breaker: Int) {
  if not @traffic.can_recall(breaker) { return }
  @traffic.recall(breaker)
  @rouse_the_waiting()
}

// A passage or a lane that has been given up may have been all that was in a captain's way.
fn Game.rouse_the_waiting(edit self) {
  for id in breaker_count..roster.size {
    if @is_waiting(id) { _ = @look_for_passage(id) }
  }
}

// Moves the game on by a minute.
pub fn Game.tick(edit self) {
  var arriving = List<Int>()
  for id, vessel in @traffic.vessels {
    if vessel.passage.last() is some(last) and last.arrive <= @traffic.now + 1 {
      if id < breaker_count {
        @old_lanes.push(Frozen.of(vessel.passage))
      } else {
        arriving.push(id)
      }
    }
  }

  @traffic.tick()
  for id in arriving { @call_at_harbor(id) }
}

fn Game.call_at_harbor(edit self, id: Int) {
  harbor = chart.harbor_at(@traffic.vessels[id].berth) else panic("every shelter is in a harbor")
  before = @cargo.delivered()
  @cargo.unload(id, harbor)
  crates = @cargo.delivered() - before
  if crates > 0 {
    @landings.push(Landing { ship: id, harbor, crates, time: @traffic.now })
  }

  @load(id, harbor)
  _ = @look_for_passage(id)
}

fn Game.load(edit self, id: Int, harbor: Harbor) {
  bound_for = (@cargo.next_stop(:aboard(id)) else @cargo.next_stop(:quay(harbor))) else return
  @cargo.load(id, fleet.capacity(roster[id].hull), harbor, bound_for)
}

// Returns true if she takes a new one.
fn Game.look_for_passage(edit self, id: Int) -> Bool {
  if @traffic.vessels[id].is_under_way(@traffic.now) { return false }
  goal = @goal(id) else return false
  unloaded = @landings
    .last_where(landing => landing.ship == id)
    .map(landing => landing.time + minutes_to_unload)
  captain.set_sail(edit @traffic, id, goal, max(@traffic.now, unloaded else 0))
}
