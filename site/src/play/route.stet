// Finds a breaker's quickest way from one cell to another.
import ../rules/grid { Cell }
import ../rules/ice { Ice, land }
import ../rules/passage { Hull, Stop }
import ../rules/weather { Minute }
import ./chart
import ./timetable { breaking_pace }

data Step { cell: Cell, before: Cell, minutes: F32, estimate: F32 }

fn looks_quicker(a: Step, b: Step) -> Bool { a.estimate < b.estimate }

// The route includes both ends. It goes by the ice as it is at `time`, and around the cells that
// other breakers hold, if there's any way around.
pub fn quickest(ice: Ice, time: Minute, from: Cell, to: Cell, held: [Stop] = []) -> List<Cell>? {
  if ice.pack[to] == land { return none }
  bearing = (grid.center(to) - grid.center(from)).normalize_or_zero()
  var came_from = Map<Cell, Cell>(), frontier = Heap<Step>()
  frontier.push(Step { cell: from, before: from, minutes: 0, estimate: 0 }, looks_quicker)
  while frontier.pop(looks_quicker) is some(step) {
    if came_from.has(step.cell) { continue }
    came_from[step.cell] = step.before
    if step.cell == to { return trace_back(came_from, to) }
    around = grid.neighbors(step.cell)
    caution = caution_at(ice, step.cell, around, held)
    for next in around {
      if ice.pack[next] == land or came_from.has(next) { continue }

      // Many routes over a honeycomb are equally long, so the straightest gets a small advantage.
      astray = (grid.center(next) - grid.center(from)).cross(bearing).abs()
      minutes =
        step.minutes + F32(breaking_pace(ice.thickness(next, time))) + caution + astray * 0.3
      estimate = minutes + F32(grid.steps_between(next, to) * Hull.breaker.pace)
      frontier.push(Step { cell: next, before: step.cell, minutes, estimate }, looks_quicker)
    }
  }

  none
}

// The minutes that it's worth spending to stay clear of a stopped breaker, an anchorage or the
// shore.
fn caution_at(ice: Ice, cell: Cell, around: [Cell], held: [Stop]) -> F32 {
  if held.any(stop => stop.cell == cell) {
    100_000
  } else if chart.anchorages.has(cell) {
    60
  } else if held.any(stop => around.has(stop.cell)) {
    40  // A channel that's cut this close would be drawn over its hull.
  } else {
    F32(around.count(near => ice.pack[near] == land)) * 3
  }
}

fn trace_back(came_from: Map<Cell, Cell>, end: Cell) -> List<Cell> {
  var cells: List<Cell> = [end], at = end
  while came_from.get(at) is some(before) and before != at {
    cells.push(before)
    at = before
  }

  cells.reversed()
}
