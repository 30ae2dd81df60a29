// How a freighter's captain looks for a passage that will stay open all the way.
import ../rules/cargo { port_count }
import ../rules/grid { Cell, steps_between }
import ../rules/passage { Leg }
import ../rules/traffic { Traffic }
import ../rules/weather { Minute }
import ./chart
import ./search { explore, route_to, sidesteps }
import ./timetable

// How many routes to one shelter a waiting captain tries.
const routes_tried = 8

// Sails for the goal if that's safe, or else for the furthest port on the way. Returns false if
// there's nothing better than the plan that the ship already has.
pub fn set_sail(edit traffic: Traffic, id: Int, goal: Cell, earliest: Minute) -> Bool {
  // All that can change is her own passage, and no part of a new one is in the past.
  spec was = (old traffic).vessels
  claim traffic.now == old traffic.now and traffic.vessels.size == was.size
  claim every k in 0..was.size {
    traffic.vessels[k] == was[k]
      or (k == id
        and was[k].hull != :breaker
        and traffic.vessels[k].hull == was[k].hull
        and traffic.vessels[k].berth == was[k].berth
        and traffic.vessels[k].passage.all(leg => leg.depart >= traffic.now))
  }

  // A ship that was going all the way still is, and gets there no later.
  claim if was[id].passage.last() is some(had) and had.to == goal {
    traffic.vessels[id].passage.last() is some(has) and has.to == goal and has.arrive <= had.arrive
  }

  (hull, berth) = (traffic.vessels[id].hull, traffic.vessels[id].berth)
  shelters = [goal] + ports_on_the_way(berth, goal)
  reached = explore(traffic.ice, traffic.held_against(id), hull, berth, shelters, earliest, Map())
  for shelter in shelters {
    route = route_to(shelter, reached) else continue
    legs = (by_any_route(route, traffic, id, earliest)
        else by_a_sidestep(route, traffic, id, earliest))
      else continue
    if is_better(legs, traffic.vessels[id].passage, goal) and traffic.sail(id, legs) { return true }
  }

  false
}

// Other ships, or a long wait for a cut, can hold her up on the quickest route until it closes. If
// she has no passage at all, she then tries routes that go around those snags. A cell counts for
// more each time that it's one, so she's driven to another channel if there is one.
fn by_any_route(take route: List<Cell>, traffic: Traffic, id: Int, earliest: Minute) -> List<Leg>? {
  (ship, shelter) = (traffic.vessels[id], route[route.size - 1])
  var snags_at = Map<Cell, Int>()
  for tries in 1..=routes_tried {
    return timetable.attempt(route, traffic, id, earliest) catch snags {
      if tries == routes_tried or not ship.passage.is_empty() { break }
      for cell in snags.cells { snags_at[cell] = (snags_at.get(cell) else 0) * 2 + 1 }
      held = traffic.held_against(id)
      reached = explore(traffic.ice, held, ship.hull, ship.berth, [shelter], earliest, snags_at)
      route = try route_to(shelter, reached)
      continue
    }
  }

  none
}

// A waiting captain's last resort is to go a cell out of her way. She can't stop, so that may be
// the only way to come late enough for a cut, or for a gap in the traffic.
fn by_a_sidestep(route: [Cell], traffic: Traffic, id: Int, earliest: Minute) -> List<Leg>? {
  ship = traffic.vessels[id]
  if not ship.passage.is_empty() { return none }
  for longer in sidesteps(route, traffic.ice, ship.hull, earliest) {
    if timetable.along(longer, traffic, id, earliest) is some(legs) { return legs }
  }

  none
}

// A better passage ends nearer the goal, or as near and sooner.
fn is_better(legs: [Leg], planned: [Leg], goal: Cell) -> Bool {
  new = legs.last() else return false
  current = planned.last() else return true
  (steps_between(new.to, goal), new.arrive) < (steps_between(current.to, goal), current.arrive)
}

// The ports that are well on toward the goal for only a small detour, with the furthest first.
fn ports_on_the_way(from: Cell, goal: Cell) -> List<Cell> {
  direct = steps_between(from, goal)
  chart.harbors[..port_count]
    .map(port => port.cell)
    .filter(port => {
      left = steps_between(port, goal)
      0 < left <= direct - 10 and steps_between(from, port) + left <= direct + 3
    })
    .sorted_by(port => steps_between(port, goal))
}
