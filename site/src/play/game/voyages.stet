// Where each freighter is bound, what she has planned, and when her captain looks for a passage.
part of game

const minutes_to_unload = 40

// A freighter has delivered this many crates, or is due to.
pub data Landing { ship: Int, harbor: Harbor, crates: Int, time: Minute }

// A freighter goes where its crates are going, or home if it's empty. It's none once it's there.
pub fn Game.bound_for(self, id: Int) -> Harbor? {
  if id < breaker_count { return none }
  if @cargo.next_stop(:aboard(id)) is some(harbor) { return harbor }
  if @traffic.vessels[id].berth == fleet.home(id) { none } else { outer_quay }
}

pub fn Game.goal(self, id: Int) -> Cell? {
  harbor = try @bound_for(id)
  if harbor == outer_quay { fleet.home(id) } else { chart.harbors[harbor].cell }
}

// Whether a freighter's passage ends at her goal, and not at a port on the way.
pub fn Game.goes_all_the_way(self, id: Int) -> Bool { @goal(id) == @traffic.vessels[id].end() }

// Whether a vessel has a passage, and will begin it by the winter's last minute.
pub fn Game.sails_in_time(self, id: Int) -> Bool {
  @traffic.vessels[id].passage.first() is some(first) and first.depart <= winter.length
}

// Whether a vessel has a passage, and will moor at the end of it by the winter's last minute.
pub fn Game.moors_in_time(self, id: Int) -> Bool {
  @traffic.vessels[id].passage.last() is some(last) and last.arrive <= winter.length
}

// What a freighter will land, if her passage goes all the way before the winter ends.
pub fn Game.planned_landing(self, id: Int) -> Landing? {
  last = try @traffic.vessels[id].passage.last()
  harbor = try @cargo.next_stop(:aboard(id))
  if not (@goes_all_the_way(id) and @moors_in_time(id)) { return none }
  Landing { ship: id, harbor, crates: @cargo.count_for(harbor, :aboard(id)), time: last.arrive }
}

// Whether a freighter has somewhere to go, and no way to get there.
pub fn Game.is_waiting(self, id: Int) -> Bool {
  @traffic.vessels[id].passage.is_empty() and @bound_for(id) is not none
}

// Whether any freighter is waiting for a way to this harbor.
pub fn Game.is_awaited(self, harbor: Harbor) -> Bool {
  for id in breaker_count..roster.size {
    if @is_waiting(id) and @bound_for(id) == harbor { return true }
  }

  false
}

// Returns true if she takes a new one.
fn Game.look_for_passage(edit self, id: Int) -> Bool {
  claim keeps_its_landings(old self, self)

  if @traffic.vessels[id].is_under_way(@traffic.now) { return false }
  goal = @goal(id) else return false
  unloaded = @landings
    .last_where(landing => landing.ship == id)
    .map(landing => landing.time + minutes_to_unload)
  captain.set_sail(edit @traffic, id, goal, max(@traffic.now, unloaded else 0))
}

// A passage or a lane that has been given up may have been all that was in a captain's way.
fn Game.rouse_the_waiting(edit self) {
  claim every id in 0..breaker_count { @traffic.vessels[id] == (old @traffic).vessels[id] }
  claim keeps_its_landings(old self, self)
  claim has_moved_nobody(old @traffic, @traffic)

  for id in breaker_count..roster.size {
    invariant has_moved_nobody(old @traffic, @traffic)

    if @is_waiting(id) { _ = @look_for_passage(id) }
  }
}

// No time has passed, and any vessel that has a new passage has yet to sail a minute of it.
spec fn has_moved_nobody(was: Traffic, traffic: Traffic) -> Bool {
  traffic.now == was.now
    and traffic.vessels.size == was.vessels.size
    and every id in 0..was.vessels.size {
      traffic.vessels[id].berth == was.vessels[id].berth
        and (traffic.vessels[id] == was.vessels[id]
          or every leg in traffic.vessels[id].passage { leg.depart >= traffic.now })
    }
}
