// Watches a game as a lookout would, a minute at a time. It goes by what it sees the vessels do,
// and so takes no promise on trust.
import ../rules/cargo { Crate, Harbor, Port, outer_quay }
import ../rules/grid { Cell, cell_count }
import ../rules/passage { Hull, Leg, Vessel }
import ../rules/weather { Minute }
import ./chart
import ./fleet { breaker_count, roster }
import ./game { Game, Landing }
import ./outlook
import ./second_opinion { missed_passages }

// The last cell that a vessel reached, and the leg that it's on or has just finished. That's none
// once it has stood still for a minute.
data Sighting { cell: Cell, leg: Leg? = none }

pub type Lookout {
  // Its own ice, which it grows each minute, and clears only where it sees a breaker arrive.
  ice: List<Int>,
  channels: Set<Cell> = Set(),
  sightings: List<Sighting>,
  // For two stretches in a row, when the last vessel to go straight through entered the first.
  last_through: Map<(Cell, Cell, Cell), Minute> = Map(),
  crates: List<Crate>,
  plans: List<Vessel> = [],
  // When each town's lamps will go out, and the minutes for which it has seen them out.
  lamps_out: List<Int>,
  dark: List<Int> = List.filled(12, 0),
  // The landings that a port has shown as planned, each with the time when that was.
  promises: List<(Landing, Minute)> = [],
}

pub fn Lookout.new(game: Game) -> Lookout {
  var lookout = Lookout {
    ice: game.traffic.ice.pack,
    sightings: List.filled_by(roster.size, id => Sighting { cell: fleet.home(id) }),
    crates: game.winter.cargo().crates,
    lamps_out: game.winter.stores().map(store => store.left),
  }

  lookout.watch_the_crates(game, none)
  lookout
}

pub fn Lookout.watch_a_minute(edit self, edit game: Game) {
  @hail_the_waiting(game)
  growth = game.traffic.ice.weather.cold_at(game.traffic.now) * 40
  for cell in @channels {
    @ice[cell] = min(@ice[cell] + growth, game.traffic.ice.pack[cell])
  }

  @watch_the_vessels(game)
  first = game.first
  game.tick()
  for port, out in @lamps_out {
    if out < game.traffic.now { @dark[port] += 1 }
  }

  @watch_the_crates(game, first)
  for (promise, made) in @promises {
    if promise.time != game.traffic.now { continue }
    expect game.landings.any(
      it => made < it.time and Landing { ..it, time: promise.time } == promise
    )
  }

  for port, out in @lamps_out {
    expect game.stores[port].left == max(out - game.traffic.now, 0)
    expect game.is_dark(port) == (out <= game.traffic.now) and game.stores[port].dark == @dark[port]
  }
}

fn Lookout.watch_the_vessels(edit self, game: Game) {
  now = game.traffic.now
  var taken = Set<(Cell, Cell)>(), broken = List<Cell>()
  for id, vessel in game.traffic.vessels {
    leg = vessel.passage.first_where(it => it.depart <= now < it.arrive) else {
      @see_lying_still(id, now)
      continue
    }

    @see_sailing(id, leg, now)
    expect not taken.has((leg.from, leg.to))
    taken.add((leg.from, leg.to))
    if id < breaker_count and leg.arrive == now + 1 { broken.push(leg.to) }
  }

  // A breaker that lies in the ice has its cell to itself.
  for id, lying in @sightings[..breaker_count] {
    if lying.leg is not none or game.traffic.ice.pack[lying.cell] == 0 { continue }
    for other, seen in @sightings {
      expect other == id or (seen.cell != lying.cell and seen.leg?.to != lying.cell)
    }
  }

  for cell in broken {
    @ice[cell] = 0
    @channels.add(cell)
  }
}

// Nobody stops partway along a stretch, and a freighter only stops in a shelter's open water.
fn Lookout.see_lying_still(edit self, id: Int, now: Minute) {
  last = @sightings[id].leg.take() else return
  expect last.arrive == now
  expect id < breaker_count or (chart.shelters().has(last.to) and @ice[last.to] == 0)
}

fn Lookout.see_sailing(edit self, id: Int, leg: Leg, now: Minute) {
  hull = roster[id].hull
  expect max(@ice[leg.from], @ice[leg.to]) <= hull.limit
  edit seen = @sightings[id]
  if seen.leg != leg {
    expect leg.depart == now and leg.from == seen.cell and grid.neighbors(leg.from).has(leg.to)
    expect hull.pace <= leg.arrive - leg.depart <= 28
    if seen.leg is some(last) {
      expect last.arrive == now

      // Nobody who came into the last stretch behind her has gone on ahead of her.
      way = (last.from, leg.from, leg.to)
      if @last_through.get(way) is some(entered) { expect entered < last.depart }
      @last_through[way] = last.depart
    }
  }

  seen = Sighting { cell: if leg.arrive == now + 1 { leg.to } else { leg.from }, leg }
}

fn Lookout.watch_the_crates(edit self, game: Game, first: Port?) {
  if @crates == game.cargo.crates { return }
  expect game.cargo.crates.size == @crates.size
  for k, crate in game.cargo.crates {
    expect crate.bound_for == @crates[k].bound_for
    match (@crates[k].place, crate.place) {
      (:quay(harbor), :aboard(id)) => {
        expect @lies_in(harbor, id, game.traffic.now)

        // Nothing leaves the Outer Quay ahead of the crates for the port that's first.
        if harbor == outer_quay and first is some(port) and crate.bound_for != port {
          expect game.cargo.count_for(port, :quay(outer_quay)) == 0
        }
      }
      (:aboard(id), :delivered(harbor)) => {
        expect harbor == crate.bound_for and @lies_in(harbor, id, game.traffic.now)
        if harbor != outer_quay {
          @lamps_out[harbor] = max(@lamps_out[harbor], game.traffic.now) + 12 * 60
        }
      }
      else => expect crate == @crates[k]
    }
  }

  for id, ship in roster {
    expect game.cargo.count_at(:aboard(id)) <= fleet.capacity(ship.hull)
  }

  expect game.landings.sum(landing => landing.crates) == game.cargo.delivered()
  @crates = game.cargo.crates
}

// Puts a port first, and works out for itself which crates that should move, and whose plans.
pub fn Lookout.watch_a_marking(edit self, edit game: Game, port: Port) {
  before = copy game
  is_accepted = @crates.has(Crate { place: :quay(outer_quay), bound_for: port })
  expect game.put_first(port) == is_accepted
  changer = if is_accepted { @due_to_change(before, port) } else { none }
  if changer is some(id) {
    for edit crate in @crates {
      if crate.place == :aboard(id) { crate.place = :quay(outer_quay) }
    }

    for _ in 0..fleet.capacity(roster[id].hull) {
      k = @crates.find(Crate { place: :quay(outer_quay), bound_for: port }) else break
      @crates[k].place = :aboard(id)
    }
  }

  expect game.cargo.crates == @crates
  for id, vessel in before.traffic.vessels {
    is_free_to_replan = changer == id or (changer is not none and before.is_waiting(id))
    expect is_free_to_replan or game.traffic.vessels[id] == vessel
  }

  @hail_the_waiting(game)
}

fn Lookout.due_to_change(self, game: Game, port: Port) -> Int? {
  if @crates.any(crate => crate.bound_for == port and crate.place is :aboard(_)) { return none }
  now = game.traffic.now
  for hull in [Hull.strong, Hull.medium, Hull.light] {
    for id, ship in game.traffic.vessels {
      has_left = not @lies_in(outer_quay, id, now) or ship.passage.any(leg => leg.depart <= now)
      if ship.hull != hull or has_left { continue }
      town = @crates.first_where(crate => crate.place == :aboard(id))?.bound_for else continue
      is_promised =
        ship.end() == chart.harbors[town].cell and ship.passage.all(leg => leg.arrive <= 192 * 60)
      if not is_promised and outlook.of_town(game, town) is :lit | :stocked { return id }
    }
  }

  none
}

fn Lookout.lies_in(self, harbor: Harbor, id: Int, now: Minute) -> Bool {
  berth = if harbor == outer_quay { fleet.home(id) } else { chart.harbors[harbor].cell }
  @sightings[id].cell == berth and (@sightings[id].leg?.arrive else now) == now
}

// Time alone opens nothing, so it's enough to ask whenever some vessel's plans have changed.
pub fn Lookout.hail_the_waiting(edit self, game: Game) {
  if @plans == game.traffic.vessels { return }
  @plans = game.traffic.vessels
  expect missed_passages(game) == []
  @promises.retain(((promise, _)) => promise.time > game.traffic.now)
  for port in 0..12 {
    promise = outlook.next_landing(game, port) else continue
    expect game.traffic.now < promise.time
    @promises.push((promise, game.traffic.now))
  }
}

pub fn Lookout.agrees_with(self, game: Game) {
  for cell in 0..cell_count {
    expect @ice[cell] == game.traffic.ice.thickness(cell, game.traffic.now)
  }

  expect game.landings.sum(landing => landing.crates) == game.cargo.delivered()

  // The lanes that the picture draws as seams are just the channels that were really cut.
  lanes = game.old_lanes.flat_map(lane => lane.value)
    + game.traffic.vessels[..breaker_count].flat_map(breaker => breaker.passage)
  expect Set.of(lanes.filter(leg => leg.arrive <= game.traffic.now).map(leg => leg.to)) == @channels
}
