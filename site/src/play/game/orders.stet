// The orders that a breaker takes: a longer lane, or a recall.
part of game

// A breaker's quickest way between two cells, past the others that have stopped in the ice.
pub fn Game.quickest_way(self, breaker: Int, from: Cell, to: Cell) -> List<Cell>? {
  route.quickest(@traffic.ice, @traffic.now, from, to, held: @traffic.held_against(breaker))
}

// Sends a breaker along these cells, from the end of the lane that it already has. Every captain
// who is waiting then thinks again. Returns false if the breaker can't go that way.
pub fn Game.order(edit self, breaker: Int, cells: [Cell]) -> Bool {
  claim if result {
    goes_on_along(cells, (old @traffic).vessels[breaker], @traffic.vessels[breaker])
  } else {
    identical(self, old self)
  }

  claim @traffic.now == old @traffic.now and identical(@cargo, old @cargo)

  free_at = max(@traffic.vessels[breaker].passage.last()?.arrive else 0, @traffic.now)
  legs = timetable.along(cells, @traffic, breaker, free_at) else return false
  if legs.is_empty() or not @traffic.extend_lane(breaker, legs) { return false }
  var has_made_room = false
  for id in breaker_count..roster.size {
    invariant keeps_its_landings(old self, self)
    invariant goes_on_along(cells, (old @traffic).vessels[breaker], @traffic.vessels[breaker])

    had_passage = not @traffic.vessels[id].passage.is_empty()
    if @look_for_passage(id) and had_passage { has_made_room = true }
  }

  if has_made_room { @rouse_the_waiting() }
  true
}

// The breaker has the lane that it had, and then a leg to each of the cells after the first.
pub spec fn goes_on_along(cells: [Cell], was: Vessel, breaker: Vessel) -> Bool {
  was.passage.is_prefix_of(breaker.passage)
    and breaker.passage.size == was.passage.size + cells.size - 1
    and every k in 1..cells.size { breaker.passage[was.passage.size + k - 1].to == cells[k] }
}

pub fn Game.recall(edit self, breaker: Int) {
  if not @traffic.can_recall(breaker) { return }
  @traffic.recall(breaker)
  @rouse_the_waiting()
}

// The last leg of a breaker's lane, if it has any left to sail. A recall can leave it a lane that
// it has already sailed.
pub fn Game.last_leg_to_sail(self, breaker: Int) -> Leg? {
  last = try @traffic.vessels[breaker].passage.last()
  if last.arrive > @traffic.now { last } else { none }
}

// Whether a breaker will block its channel once it has no lane left.
pub fn Game.stops_in_the_ice(self, breaker: Int) -> Bool {
  @traffic.ice.pack[@traffic.vessels[breaker].end()] > 0
}
