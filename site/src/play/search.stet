// Finds a freighter's routes through the ice, and past the breakers that have stopped in it. It
// knows nothing of the vessels that are moving, so a route still has to be given a timetable.
import ../rules/grid { Cell, cell_count, steps_between }
import ../rules/ice { Ice }
import ../rules/passage { Hull, Stop, for_good }
import ../rules/weather { Minute }
import ./chart
import ./timetable { slowest_pace }

// A ship can't stop on the way, so a wait that's too long to dawdle through is the worst of snags.
const snags_for_a_stop = 1000

// This is more time than she could kill by weaving through a cell or two.
const much_later = 2 * slowest_pace

// A cell is thin enough for a ship from one time until another, thanks to one cut.
data Opening { from: Minute, until: Minute }

const always_open = Opening { from: 0, until: for_good }

// The ship can be in `cell` from `time` until `latest`, during one of its openings. `before` is the
// position of the Reach that it came from. `bother` decides between ways that are as quick.
pub type Reach {
  cell: Cell,
  opening: Opening = always_open,
  time: Minute,
  latest: Int = always_open.until,
  snags: Int = 0,
  bother: Int = 0,
  before: Int? = none,
}

// The last opening by which each cell has been reached, and the latest that she can be in it.
data Seen {
  is_thorough: Bool,
  opened: List<Int> = List.filled(cell_count, -1),
  latest: List<Int> = List.filled(cell_count, -1),
}

fn Seen.note(edit self, reach: Reach) {
  @opened[reach.cell] = max(@opened[reach.cell], reach.opening.from)
  @latest[reach.cell] = max(@latest[reach.cell], reach.latest)
}

// A cell is reached afresh for each later cut, since an old channel may be a dead end until it's
// reopened. A way that lets her come much later may be in time for a cut further on, but those are
// slow to follow up, so she only does that once her first route has failed.
fn Seen.is_outdone(self, cell: Cell, opening: Opening, latest: Int) -> Bool {
  opening.from > @opened[cell] or (@is_thorough and latest > @latest[cell] + much_later)
}

// Every stretch is some bother, and one that squeezes past a ship at anchor is more.
const bother_of: List<u8> = List.filled_by(cell_count, cell => {
  if chart.anchorages.any(anchorage => steps_between(anchorage, cell) == 1) { 5 } else { 1 }
})

fn is_easier(a: Reach, b: Reach) -> Bool {
  if a.snags != b.snags { return a.snags < b.snags }
  a.time < b.time or (a.time == b.time and a.bother < b.bother)
}

// The cells that a ship can go on to from each one. She leaves an anchorage only if she lies there.
const ways_on: List<List<Cell>> = List.filled_by(cell_count, cell => {
  if chart.anchorages.has(cell) { [] } else { grid.neighbors(cell) }
})

// Everywhere that the ice would let a ship go if only the `held` cells were in her way, easiest
// first, until she has reached all of `ends`. `snags_at` says how much to shun the cells where
// earlier routes went wrong.
pub fn explore(
  ice: Ice,
  held: [Stop],
  hull: Hull,
  start: Cell,
  take ends: List<Cell>,
  earliest: Minute,
  snags_at: Map<Cell, Int>,
) -> List<Reach> {
  var reached = List<Reach>(), frontier = Heap<Reach>()
  var seen = Seen { is_thorough: not snags_at.is_empty() }
  ways_out = grid.neighbors(start)
  frontier.push(Reach { cell: start, time: earliest }, is_easier)
  while frontier.pop(is_easier) is some(here) {
    if not seen.is_outdone(here.cell, here.opening, here.latest) { continue }
    if here.opening.from <= seen.opened[here.cell] and has_circled(reached, here) { continue }
    seen.note(here)
    reached.push(here)
    ends.retain(end => end != here.cell)
    if ends.is_empty() { break }
    for next in if here.cell == start { ways_out } else { ways_on[here.cell] } {
      // Most cells are open water that she has reached already, or pack that nobody has cut.
      if seen.latest[next] == always_open.until { continue }
      if ice.pack[next] > hull.limit and ice.cuts[next].is_empty() { continue }
      var open = openings(ice, hull, next, here.time)
      if not held.is_empty() { open = unless_held(open, next, held) }
      for opening in open {
        depart = max(here.time, opening.from)
        (arrive, closes) = (depart + hull.pace, min(here.opening.until, opening.until))
        latest = min(max(here.latest, depart) + slowest_pace, closes)
        if arrive > closes or not seen.is_outdone(next, opening, latest) { continue }
        frontier.push(
          Reach {
            cell: next,
            opening,
            time: arrive,
            latest,
            snags: here.snags
              + (snags_at.get(next) else 0)
              + (if depart > here.latest { snags_for_a_stop } else { 0 }),
            bother: here.bother + bother_of[next],
            before: reached.size - 1,
          },
          is_easier,
        )
      }
    }
  }

  reached
}

// A captain won't go around in a circle just to kill time.
fn has_circled(reached: [Reach], here: Reach) -> Bool {
  here.before is some(before) and trace_back(reached, before).has(here.cell)
}

// A cell's openings that aren't over at this time. Thin ice needs no cut.
fn openings(ice: Ice, hull: Hull, cell: Cell, time: Minute) -> List<Opening> {
  if ice.pack[cell] <= hull.limit { return [always_open] }
  ice.cuts[cell]
    .filter(cut => ice.weather.growth(cut, time) <= hull.limit)
    .map(cut => Opening { from: cut, until: ice.weather.last_minute_within(hull.limit, cut) })
}

// A breaker that stops in a cell parts each of its openings into one before and one after.
fn unless_held(take open: List<Opening>, cell: Cell, held: [Stop]) -> List<Opening> {
  for stop in held {
    if stop.cell != cell { continue }
    open = open
      .flat_map(whole => [
        Opening { ..whole, until: min(whole.until, stop.from) },
        Opening { ..whole, from: max(whole.from, stop.until) },
      ])
      .filter(part => part.from < part.until)
  }

  open
}

// Each way to make a route one cell longer, through a cell that hasn't closed for good.
pub fn sidesteps(route: [Cell], ice: Ice, hull: Hull, earliest: Minute) -> List<List<Cell>> {
  var routes = List<List<Cell>>()
  for k in 1..route.size {
    for aside in grid.neighbors(route[k - 1]) {
      if not ways_on[aside].has(route[k]) or route.has(aside) { continue }
      if openings(ice, hull, aside, earliest).is_empty() { continue }
      routes.push(route[..k] + [aside] + route[k..])
    }
  }

  routes
}

// The easiest route to a cell, if it was reached.
pub fn route_to(cell: Cell, reached: [Reach]) -> List<Cell>? {
  trace_back(reached, try reached.find_where(reach => reach.cell == cell))
}

fn trace_back(reached: [Reach], arrival: Int) -> List<Cell> {
  var cells = List<Cell>(), at: Int? = arrival
  while at is some(position) {
    cells.push(reached[position].cell)
    at = reached[position].before
  }

  cells.reversed()
}
