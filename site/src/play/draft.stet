// A lane that the player is drawing, and what would come of it.
import shading { Vec2 }
import ../rules/cargo { Harbor, outer_quay, port_count }
import ../rules/grid { Cell }
import ./chart
import ./fleet { breaker_count, roster }
import ./game { Game, goes_on_along }

// Going back over this many of the latest cells rubs them out. Crossing an earlier one makes a
// loop.
const cells_rubbed_out = 5

// `outcome` is the game as it would be if the lane were ordered in `before`. A lane that `is_aimed`
// goes by the quickest way to the latest point, and any other goes through each point in turn.
pub type Draft {
  pub readonly breaker: Int,
  pub readonly cells: List<Cell>,
  before: Game,
  pub readonly outcome: Game,
  is_aimed: Bool,
  has_moved: Bool = false,
}
  // What's drawn is what's ordered, cell for cell.
  claim 0 <= @breaker < roster.size and @cells.size > 0
  claim goes_on_along(@cells, @before.traffic.vessels[@breaker], @outcome.traffic.vessels[@breaker])
  // Drawing takes no time, and moves no crate.
  claim @outcome.traffic.now == @before.traffic.now and identical(@outcome.cargo, @before.cargo)

// A draft goes on from the end of the breaker's lane. If it `replaces` that, the breaker is first
// recalled as far as it can be. Other vessels may oblige it to keep more than the stretch that it's
// on, and then the lane starts far from the pointer, and can't sensibly follow it.
pub fn Draft.new(take game: Game, breaker: Int, replaces: Bool) -> Draft {
  if replaces { game.recall(breaker) }
  vessel = game.traffic.vessels[breaker]
  is_aimed = replaces and vessel.passage.any(leg => leg.depart >= game.traffic.now)
  Draft { breaker, cells: [vessel.end()], before: game, outcome: game, is_aimed }
}

// Draws on to a point. Nothing changes if there's no way there, or if the lane would be refused.
pub fn Draft.reach(edit self, point: Vec2) {
  @has_moved = true
  (cell, end) = (cell_meant(point), @cells[@cells.size - 1])
  if cell == end { return }
  var cells = copy @cells
  if @is_aimed {
    cells = @before.quickest_way(@breaker, cells[0], cell) else return
  } else if cells.find_last_where(drawn => drawn == cell) is some(back)
      and @can_rub_out_after(back) {
    cells.truncate(back + 1)
  } else {
    onward = @before.quickest_way(@breaker, end, cell) else return
    cells.extend(onward[1..])
  }

  // A lane that's rubbed out to its start has nothing to order.
  var outcome = copy @before
  if cells.size > 1 and not outcome.order(@breaker, cells) { return }
  (@cells, @outcome) = (cells, outcome)
}

// A lane that's aimed at its own start still shows the breaker as recalled, so that's an order too.
pub fn Draft.is_an_order(self) -> Bool { @cells.size > 1 or (@is_aimed and @has_moved) }

// A call at a port is kept, so that a lane can leave by the way that it came in.
fn Draft.can_rub_out_after(self, position: Int) -> Bool {
  rest = @cells[position + 1..]
  rest.size <= cells_rubbed_out and rest.all(cell => chart.harbor_at(cell) is none)
}

// A point in a port's pool or its town means the port.
fn cell_meant(point: Vec2) -> Cell {
  chart.harbors[..port_count].first_where(
    port => (grid.center(port.cell) + port.shoreward * 1.4 - point).length() < 2.8
  )?.cell else grid.cell_under(point)
}

// What use the freighters would make of a lane.
pub type Uptake =
  // Some would follow it and moor this winter, either at their own ports or part way.
  | followed(reaching: List<Int>, stopping: List<Int>)
  // Some would follow it, but the winter would end before any of them moored.
  | too_late
  // None would follow it yet, but these will look at it from the shelters that they're going to.
  | undecided(at: Map<Cell, List<Int>>)
  | unused

pub fn Draft.uptake(self) -> Uptake {
  followers = @followers()
  if followers.is_empty() {
    undecided = @undecided()
    return if undecided.is_empty() { :unused } else { :undecided(undecided) }
  }

  in_time = followers.filter(id => @outcome.moors_in_time(id))
  if in_time.is_empty() { return :too_late }
  reaching = in_time.filter(id => @outcome.goes_all_the_way(id))
  stopping = in_time.filter(id => not reaching.has(id))
  :followed(reaching, stopping)
}

// The freighters that would take a passage which only this lane opens, by its cuts or by moving the
// breaker out of their way.
pub fn Draft.followers(self) -> List<Int> {
  var ids = List<Int>()
  for id in breaker_count..roster.size {
    (ship, held) = (@outcome.traffic.vessels[id], @before.traffic.held_against(id))
    was_open = ship.passage.all(leg => {
      leg.is_open(@before.traffic.ice, ship.hull) and held.all(stop => leg.keeps_out_of(stop))
    })

    if not was_open { ids.push(id) }
  }

  ids
}

// The freighters whose port this lane reaches, by the shelter where each will first moor on the
// way. A lane foretells only each ship's next passage, so only there will her captain look at it.
fn Draft.undecided(self) -> Map<Cell, List<Int>> {
  var ids_at = Map<Cell, List<Int>>()
  for id in breaker_count..roster.size {
    harbor = @outcome.bound_for(id) else continue
    if @outcome.moors_in_time(id) and not @outcome.goes_all_the_way(id) and @comes_to(harbor) {
      ids_at.get_or_insert(@outcome.traffic.vessels[id].end(), []).push(id)
    }
  }

  ids_at
}

// Whether the lane comes into a port's pool, or for the Outer Quay, out of the ice to open sea.
fn Draft.comes_to(self, harbor: Harbor) -> Bool {
  is_there = @cells.map(cell => {
    @before.traffic.ice.pack[cell] == 0 and (chart.pool_at(cell) else outer_quay) == harbor
  })

  any k in 1..is_there.size { is_there[k] and not is_there[k - 1] }
}
