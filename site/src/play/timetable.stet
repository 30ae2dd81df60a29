// Works out when a vessel can sail each stretch of a route. This only proposes, and Traffic
// decides.
import ../rules/grid { Cell }
import ../rules/ice { Ice }
import ../rules/passage { Hull, Leg, for_good }
import ../rules/traffic { Traffic }
import ../rules/weather { Minute, centimeter }

// A vessel can slow down to this many minutes for a stretch. Any longer wait is spent at its berth.
pub const slowest_pace = 28

pub fn breaking_pace(thickness: Int) -> Int { Hull.breaker.pace + thickness / (10 * centimeter) }

// The earliest passage along a route, or none if the ice would close or a breaker blocks the way.
pub fn along(route: [Cell], traffic: Traffic, id: Int, earliest: Minute) -> List<Leg>? {
  attempt(route, traffic, id, earliest) catch _ { return none }
}

// Why a route won't do: the cells where other vessels held this one up, and those that then closed.
pub data Snags { cells: Set<Cell> = Set() }

// The same as `along`, but it fails with the Snags.
//
// `times[k]` is when the vessel is at `route[k]`. Whatever is wrong with a stretch can only be
// mended by entering it later, so this puts that time off and looks again at the stretches before.
pub fn attempt(route: [Cell], traffic: Traffic, id: Int, earliest: Minute) -> List<Leg> {
  claim if succeeds {
    result.size == max(route.size - 1, 0)
      and every k in 0..result.size { result[k].to == route[k + 1] }
  }

  hull = traffic.vessels[id].hull
  visits = visits_by_others(route, traffic, id)
  ends_in_the_ice = route.last() is some(end) and traffic.ice.pack[end] > 0
  var times = List.filled(route.size, earliest), k = 0, snags = Snags {}
  while k + 1 < route.size {
    soonest = times[k] + pace_into(route[k + 1], traffic.ice, hull, times[k])
    if soonest > times[k + 1] {
      times[k + 1] = soonest
      k = max(k - 1, 0)
      continue
    }

    leg = leg_of(route, times, k)
    opens = next_opening(traffic.ice, hull, leg) else {
      for cell in [leg.from, leg.to] { snags.cells.add(cell) }
      fail snags
    }

    clear = when_clear(visits, visit_of(route, times, k, ends_in_the_ice))
    if clear > leg.depart { snags.cells.add(leg.to) }
    if clear == for_good { fail snags }
    depart = max(max(opens, clear), leg.arrive - slowest_pace)
    if depart > leg.depart {
      times[k] = depart
      k = max(k - 2, 0)
    } else {
      k += 1
    }
  }

  List.filled_by(max(route.size - 1, 0), at => leg_of(route, times, at))
}

fn pace_into(cell: Cell, ice: Ice, hull: Hull, time: Minute) -> Int {
  if hull == :breaker {
    min(breaking_pace(ice.thickness(cell, time)), slowest_pace)
  } else {
    hull.pace
  }
}

fn leg_of(route: [Cell], times: [Minute], k: Int) -> Leg {
  Leg { from: route[k], to: route[k + 1], depart: times[k], arrive: times[k + 1] }
}

// The leg's own departure if it's open, or else the next cut at an end that's closed.
fn next_opening(ice: Ice, hull: Hull, leg: Leg) -> Minute? {
  for cell in [leg.from, leg.to] {
    if not ice.stays_within(hull.limit, cell, leg.depart, leg.arrive) {
      return ice.cuts[cell].filter(cut => cut > leg.depart).min()
    }
  }

  leg.depart
}

// A vessel is longer than a cell, so it holds one from when it starts toward it until it reaches
// the next. That spaces out a convoy, and makes ships give way where channels join or cross.
// Vessels that meet can share a cell, unless one `is_stopped` there in the ice.
data Visit { before: Cell, cell: Cell, after: Cell, from: Minute, until: Minute, is_stopped: Bool }

fn visit_of(route: [Cell], times: [Minute], k: Int, ends_in_the_ice: Bool) -> Visit {
  next = min(k + 2, route.size - 1)
  is_stopped = ends_in_the_ice and next == k + 1
  until = if is_stopped { for_good } else { max(times[next], times[k + 1] + Hull.breaker.pace) }
  Visit {
    before: route[k],
    cell: route[k + 1],
    after: route[next],
    from: times[k],
    until,
    is_stopped,
  }
}

fn visits_by_others(route: [Cell], traffic: Traffic, id: Int) -> Map<Cell, List<Visit>> {
  var visits = Map.of(route, cell => (cell, List<Visit>()))
  for other, vessel in traffic.vessels {
    if other == id { continue }
    for k in 0..=vessel.passage.size {
      stop = vessel.stop_after(k, traffic.now)
      edit here = visits.get(stop.cell) else continue
      (last, is_stopped) = (vessel.passage.get(k - 1), stop.is_held(traffic.ice))
      if last is none and not is_stopped { continue }

      // A breaker that waits in open water is out of the way, just as if its lane ended there.
      next = if is_stopped or stop.from == stop.until { vessel.passage.get(k) } else { none }
      here.push(Visit {
        before: last?.from else stop.cell,
        cell: stop.cell,
        after: next?.to else stop.cell,
        from: last?.depart else stop.from,
        until: next?.arrive else (if is_stopped { for_good } else { stop.from }),
        is_stopped,
      })
    }
  }

  visits
}

fn when_clear(visits: Map<Cell, List<Visit>>, ours: Visit) -> Minute {
  var clear = ours.from
  others = visits.get(ours.cell) else return clear
  for theirs in others {
    is_oncoming = theirs.before == ours.after or theirs.after == ours.before
    is_in_the_way =
      ours.is_stopped or theirs.is_stopped or theirs.before == ours.before or not is_oncoming
    if is_in_the_way and theirs.from < ours.until { clear = max(clear, theirs.until) }
  }

  clear
}
