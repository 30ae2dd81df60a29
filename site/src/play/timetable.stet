// Works out when a vessel can sail each stretch of a route. This only proposes, and Traffic
// decides.
import ../rules/grid { Cell }
import ../rules/ice { Ice }
import ../rules/passage { Hull, Leg, Stop, for_good }
import ../rules/traffic { Traffic }
import ../rules/weather { Minute, centimeter }

// A vessel can slow down to this many minutes for a stretch. Any longer wait is spent at its berth.
pub const slowest_pace = 28

pub fn breaking_pace(thickness: Int) -> Int { Hull.breaker.pace + thickness / (10 * centimeter) }

// The earliest passage along a route, or none if the ice would close or a breaker blocks the way.
pub fn along(route: [Cell], traffic: Traffic, id: Int, earliest: Minute) -> List<Leg>? {
  attempt(route, traffic, id, earliest) catch _ { return none }
}

// Why a route won't do: the cells where other vessels held this one up, and those that then closed.
pub data Snags { cells: Set<Cell> = Set() }

// The same as `along`, but it fails with the Snags.
//
// `times[k]` is when the vessel is at `route[k]`. Whatever is wrong with a stretch can only be
// mended by entering it later, so this puts that time off and looks again at the stretches before.
pub fn attempt(route: [Cell], traffic: Traffic, id: Int, earliest: Minute) -> List<Leg> {
  claim if succeeds {
    result.size == max(route.size - 1, 0)
      and every k in 0..result.size { result[k].to == route[k + 1] }
  }

  hull = traffic.vessels[id].hull
  visits = visits_by_others(route, traffic, id)
  var times = List.filled(route.size, earliest), k = 0, snags = Snags {}
  while k + 1 < route.size {
    soonest = times[k] + pace_into(route[k + 1], traffic.ice, hull, times[k])
    if soonest > times[k + 1] {
      times[k + 1] = soonest
      k = first_affected_by(k + 1)
      continue
    }

    leg = leg_of(route, times, k)
    opens = next_opening(traffic.ice, hull, leg) else {
      for cell in [leg.from, leg.to] { snags.cells.add(cell) }
      fail snags
    }

    clear = when_clear(visits, our_visit(route, times, k, traffic.ice))
    if clear > leg.depart { snags.cells.add(leg.to) }
    if clear == for_good { fail snags }
    depart = max(max(opens, clear), leg.arrive - slowest_pace)
    if depart > leg.depart {
      times[k] = depart
      k = first_affected_by(k)
    } else {
      k += 1
    }
  }

  List.filled_by(max(route.size - 1, 0), at => leg_of(route, times, at))
}

// The first stretch to look at again when `times[changed]` is put off. That's not the one that ends
// then, but the one before it, since the visit that each stretch begins lasts through the next.
fn first_affected_by(changed: Int) -> Int { max(changed - 2, 0) }

fn pace_into(cell: Cell, ice: Ice, hull: Hull, time: Minute) -> Int {
  if hull == :breaker {
    min(breaking_pace(ice.thickness(cell, time)), slowest_pace)
  } else {
    hull.pace
  }
}

fn leg_of(route: [Cell], times: [Minute], k: Int) -> Leg {
  Leg { from: route[k], to: route[k + 1], depart: times[k], arrive: times[k + 1] }
}

// The leg's own departure if it's open, or else the next cut at an end that's closed.
fn next_opening(ice: Ice, hull: Hull, leg: Leg) -> Minute? {
  for cell in [leg.from, leg.to] {
    if not ice.stays_within(hull.limit, cell, leg.depart, leg.arrive) {
      return ice.cuts[cell].filter(cut => cut > leg.depart).min()
    }
  }

  leg.depart
}

// A vessel takes up `cell` from one time until another, on its way from `before` to `after`. Either
// of those is the cell itself if the visit begins or ends there. It `is_stopped` if it lies there
// in the ice.
data Visit { before: Cell, cell: Cell, after: Cell, from: Minute, until: Minute, is_stopped: Bool }

// A vessel is longer than a cell, so it takes one up from when it starts toward it until it reaches
// the next. That spaces out a convoy, and makes ships give way where channels join or cross. But
// open water has room to pull over, so if it stops there, its visit ends as it arrives. That goes
// for a ship that moors, and also for a breaker that's waiting to go on with its lane.
fn Visit.new(way_in: Leg?, stop: Stop, way_out: Leg?, ice: Ice) -> Visit {
  (cell, is_stopped) = (stop.cell, stop.is_held(ice))
  pulls_over = stop.from < stop.until and not is_stopped
  (before, from) = if way_in is some(leg) { (leg.from, leg.depart) } else { (cell, stop.from) }
  (after, until) = match way_out {
    _ if pulls_over => (cell, stop.from)
    some(leg) => (leg.to, leg.arrive)
    none => (cell, for_good)
  }

  Visit { before, cell, after, from, until, is_stopped }
}

// The visit that stretch `k` begins. The next stretch may not have been timed yet, so this allows
// it a breaker's pace. No hull is quicker, so that guess never delays a vessel more than the real
// time would. At the end of the route, the same few minutes give it time to pull over.
fn our_visit(route: [Cell], times: [Minute], k: Int, ice: Ice) -> Visit {
  way_in = leg_of(route, times, k)
  way_out = if k + 2 < route.size { leg_of(route, times, k + 1) } else { none }
  stop = Stop { cell: way_in.to, from: way_in.arrive, until: way_out?.depart else for_good }
  visit = Visit(way_in, stop, way_out, ice)
  Visit { ..visit, until: max(visit.until, way_in.arrive + Hull.breaker.pace) }
}

// The other vessels' visits to each cell of a route.
fn visits_by_others(route: [Cell], traffic: Traffic, id: Int) -> Map<Cell, List<Visit>> {
  var visits = Map.of(route, cell => (cell, List<Visit>()))
  for other, vessel in traffic.vessels {
    if other == id { continue }
    for k in 0..=vessel.passage.size {
      stop = vessel.stop_after(k, traffic.now)
      edit here = visits.get(stop.cell) else continue

      // The berth that a vessel starts from is in nobody's way, unless it's lying there in the ice.
      if k == 0 and not stop.is_held(traffic.ice) { continue }
      here.push(Visit(vessel.passage.get(k - 1), stop, vessel.passage.get(k), traffic.ice))
    }
  }

  visits
}

// When our visit can begin, if it's to come after each one that would be in its way. Vessels that
// meet can share a cell, unless one of them is stopped there.
fn when_clear(visits: Map<Cell, List<Visit>>, ours: Visit) -> Minute {
  var clear = ours.from
  others = visits.get(ours.cell) else return clear
  for theirs in others {
    is_oncoming = theirs.before == ours.after or theirs.after == ours.before
    is_in_the_way =
      ours.is_stopped or theirs.is_stopped or theirs.before == ours.before or not is_oncoming
    if is_in_the_way and theirs.from < ours.until { clear = max(clear, theirs.until) }
  }

  clear
}
