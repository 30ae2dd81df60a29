// A second opinion on whether a waiting freighter could sail. It shares no code with the captains'
// search or their timetables. It just tries one departure after another, at a few steady speeds.
import ../rules/grid { Cell, cell_count, steps_between }
import ../rules/passage { Leg, for_good }
import ../rules/traffic { Traffic }
import ../rules/weather { Minute }
import ./chart
import ./game { Game }

const minutes_between_departures = 7
const neighbors: List<List<Cell>> = List.filled_by(cell_count, cell => grid.neighbors(cell))

// Each freighter that's waiting, with a passage that she could have taken.
pub fn missed_passages(game: Game) -> List<(Int, List<Leg>)> {
  var missed = List<(Int, List<Leg>)>()
  for id, ship in game.traffic.vessels {
    goal = game.goal(id) else continue
    if not ship.passage.is_empty() { continue }
    unloaded = game.landings.last_where(it => it.ship == id).map(it => it.time + 40) else 0
    if open_passage(game.traffic, id, goal, max(unloaded, game.traffic.now)) is some(legs) {
      missed.push((id, legs))
    }
  }

  missed
}

// A passage to the goal, or to a port that's ten cells nearer to it for a detour of up to three.
pub fn open_passage(traffic: Traffic, id: Int, goal: Cell, earliest: Minute) -> List<Leg>? {
  ship = traffic.vessels[id]
  direct = steps_between(ship.berth, goal)
  ends = [goal] + chart.harbors[..12].map(port => port.cell).filter(port => {
    left = steps_between(port, goal)
    left + 10 <= direct and steps_between(ship.berth, port) + left <= direct + 3
  })

  if not is_joined(traffic, id, ends) { return none }
  held = holds(traffic)
  all_moored = traffic.vessels.filter_map(vessel => vessel.passage.last()?.arrive).max() else 0
  for depart in earliest..=max(earliest, all_moored) by minutes_between_departures {
    for pace in [ship.hull.pace, 16, 28] {
      legs = steadily(traffic, id, ends, held, depart, pace) else continue
      if not circles(legs) and not goes_a_long_way_around(legs) { return legs }
    }
  }

  none
}

// A captain needn't kill time by sailing around to a cell that she was beside three stretches ago.
fn circles(legs: [Leg]) -> Bool {
  any k in 2..legs.size { steps_between(legs[k - 2].from, legs[k].to) <= 1 }
}

// Nor need she sail more than twice as far as a gull would fly.
fn goes_a_long_way_around(legs: [Leg]) -> Bool {
  legs.size > 2 * steps_between(legs[0].from, legs[legs.size - 1].to)
}

// Whether there's a way through cells that haven't closed for good. This only saves time.
fn is_joined(traffic: Traffic, id: Int, ends: [Cell]) -> Bool {
  (ice, limit) = (traffic.ice, traffic.vessels[id].hull.limit)
  var is_seen = List.filled(cell_count, false), edge: List<Cell> = [traffic.vessels[id].berth]
  while edge.pop() is some(cell) {
    if ends.has(cell) { return true }
    for next in neighbors[cell] {
      if is_seen[next] { continue }
      is_seen[next] = true
      if ice.thickness(next, traffic.now) <= limit or ice.cuts[next].any(cut => cut > traffic.now) {
        edge.push(next)
      }
    }
  }

  false
}

// A vessel holds a cell from when it starts toward it until it reaches the next. So a breaker that
// lies in the ice with no lane to leave by holds its cell for good. One that lies in a pool or in
// open sea holds nothing.
data Hold { from: Minute, until: Minute }

fn holds(traffic: Traffic) -> List<List<Hold>> {
  var held = List.filled(cell_count, List<Hold>())
  for vessel in traffic.vessels {
    for k, leg in vessel.passage {
      next = vessel.passage.get(k + 1) else leg
      lies_in_open_water = traffic.ice.pack[leg.to] == 0 and next.depart > leg.arrive
      until = if lies_in_open_water { leg.arrive } else { next.arrive }
      held[leg.to].push(Hold { from: leg.depart, until })
    }

    if vessel.passage.first() is some(first) and traffic.ice.pack[vessel.berth] > 0 {
      held[vessel.berth].push(Hold { from: 0, until: first.arrive })
    }

    if traffic.ice.pack[vessel.end()] > 0 {
      held[vessel.end()].push(Hold { from: vessel.passage.last()?.depart else 0, until: for_good })
    }
  }

  held
}

// Spreads out from the ship's berth by a stretch each `pace` minutes, and enters each cell once.
fn steadily(
  traffic: Traffic,
  id: Int,
  ends: [Cell],
  held: [List<Hold>],
  depart: Minute,
  pace: Int,
) -> List<Leg>? {
  ship = traffic.vessels[id]
  var entered_by = Map<Cell, Leg>(), wave: List<Cell> = [ship.berth], time = depart
  while not wave.is_empty() {
    for from in replace(edit wave, []) {
      for to in neighbors[from] {
        if to == ship.berth or entered_by.has(to) { continue }
        leg = Leg { from, to, depart: time, arrive: time + pace }
        if not leg.is_open(traffic.ice, ship.hull) { continue }
        if held[to].any(hold => hold.from < time + 2 * pace and time < hold.until) { continue }
        entered_by[to] = leg
        if ends.has(to) { return legs_to(to, entered_by) }
        if not chart.anchorages.has(to) { wave.push(to) }
      }
    }

    time += pace
  }

  none
}

fn legs_to(cell: Cell, entered_by: Map<Cell, Leg>) -> List<Leg> {
  last = entered_by.get(cell) else return []
  legs_to(last.from, entered_by) + [last]
}
