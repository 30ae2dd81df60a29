// How a freighter's captain looks for a passage that will stay open all the way.
import ../rules/cargo { port_count }
import ../rules/grid { Cell, cell_count, steps_between }
import ../rules/ice { Ice }
import ../rules/passage { Hull, Leg }
import ../rules/traffic { Traffic }
import ../rules/weather { Minute }
import ./chart
import ./timetable

// Sails for the goal if that's safe, or else for the furthest port on the way. Returns false if
// there's nothing better than the plan that the ship already has.
pub fn set_sail(edit traffic: Traffic, id: Int, goal: Cell, earliest: Minute) -> Bool {
  (hull, berth) = (traffic.vessels[id].hull, traffic.vessels[id].berth)
  reached = explore(traffic.ice, hull, berth, goal, earliest)
  for shelter in [goal] + ports_on_the_way(berth, goal) {
    arrival = reached.find_where(reach => reach.cell == shelter) else continue
    legs = timetable.along(trace_back(reached, arrival), traffic, id, earliest) else continue
    if is_better(legs, traffic.vessels[id].passage, goal) and traffic.sail(id, legs) { return true }
  }

  false
}

// A better passage ends nearer the goal, or as near and sooner.
fn is_better(legs: [Leg], planned: [Leg], goal: Cell) -> Bool {
  new = legs.last() else return false
  current = planned.last() else return true
  (steps_between(new.to, goal), new.arrive) < (steps_between(current.to, goal), current.arrive)
}

// The ports that are well on toward the goal for only a small detour, with the furthest first.
fn ports_on_the_way(from: Cell, goal: Cell) -> List<Cell> {
  direct = steps_between(from, goal)
  chart.harbors[..port_count]
    .map(port => port.cell)
    .filter(port => {
      left = steps_between(port, goal)
      0 < left <= direct - 10 and steps_between(from, port) + left <= direct + 3
    })
    .sorted_by(port => steps_between(port, goal))
}

// The ship can be in `cell` at `time`, by way of the cut that was made there at `opened`. `before`
// is the position of the Reach that it came from. `bother` decides between ways that are as quick.
data Reach { cell: Cell, opened: Minute, time: Minute, bother: Int = 0, before: Int? = none }

// Every stretch is some bother, and one that squeezes past a ship at anchor is more.
const bother_of: List<u8> = List.filled_by(cell_count, cell => {
  if chart.anchorages.any(anchorage => steps_between(anchorage, cell) == 1) { 5 } else { 1 }
})

fn is_sooner(a: Reach, b: Reach) -> Bool {
  a.time < b.time or (a.time == b.time and a.bother < b.bother)
}

// The cells that a ship can go on to from each one. She leaves an anchorage only if she lies there.
const ways_on: List<List<Cell>> = List.filled_by(cell_count, cell => {
  if chart.anchorages.has(cell) { [] } else { grid.neighbors(cell) }
})

// Everywhere that the ice would let a ship go if there were no other ships, soonest first and as
// far as `end`. A cell is reached afresh for each later cut, since an old channel may be a dead end
// until it's reopened.
fn explore(ice: Ice, hull: Hull, start: Cell, end: Cell, earliest: Minute) -> List<Reach> {
  var reached = List<Reach>(), frontier = Heap<Reach>(), last_opened = List.filled(cell_count, -1)
  ways_out = grid.neighbors(start)
  frontier.push(Reach { cell: start, opened: 0, time: earliest }, is_sooner)
  while frontier.pop(is_sooner) is some(here) {
    if here.opened <= last_opened[here.cell] { continue }
    last_opened[here.cell] = here.opened
    reached.push(here)
    if here.cell == end { break }
    for next in if here.cell == start { ways_out } else { ways_on[here.cell] } {
      // Most cells are open water that she has reached already, or pack that nobody has cut.
      is_thin = ice.pack[next] <= hull.limit
      if (if is_thin { last_opened[next] == 0 } else { ice.cuts[next].is_empty() }) { continue }
      for opened in openings(ice, hull, next, here.time) {
        if opened <= last_opened[next] { continue }
        depart = max(here.time, opened)
        arrive = depart + hull.pace
        if ice.stays_within(hull.limit, next, depart, arrive)
            and ice.stays_within(hull.limit, here.cell, here.time, arrive) {
          frontier.push(
            Reach {
              cell: next,
              opened,
              time: arrive,
              bother: here.bother + bother_of[next],
              before: reached.size - 1,
            },
            is_sooner,
          )
        }
      }
    }
  }

  reached
}

// The cuts in a cell that are still of use at this time, or are yet to come. Thin ice needs none.
fn openings(ice: Ice, hull: Hull, cell: Cell, time: Minute) -> List<Minute> {
  if ice.pack[cell] <= hull.limit { return [0] }
  ice.cuts[cell].filter(cut => ice.weather.growth(cut, time) <= hull.limit)
}

fn trace_back(reached: [Reach], arrival: Int) -> List<Cell> {
  var cells = List<Cell>(), at: Int? = arrival
  while at is some(position) {
    cells.push(reached[position].cell)
    at = reached[position].before
  }

  cells.reversed()
}
