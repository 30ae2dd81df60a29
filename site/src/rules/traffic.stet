// Every vessel's passage, and the ice that they sail through. Other modules propose passages, but
// only this one can accept them, so its rules hold whatever the captains or the player try.
import ./grid { Cell, cell_count }
import ./ice { Ice }
import ./passage { Hull, Leg, Stop, Vessel, for_good, is_nonstop, is_unbroken }
import ./weather { Minute }

pub type Traffic {
  pub readonly now: Minute = 0,
  pub readonly ice: Ice,
  pub readonly shelters: List<Cell>,
  pub readonly vessels: List<Vessel> = [],
}
  // Every stretch is thin enough for a vessel's hull, for as long as the vessel is on it.
  claim every vessel in @vessels {
    every leg in vessel.passage { leg.is_open(@ice, vessel.hull) }
  }
  // No two vessels are ever on one stretch, going the same way.
  claim every a in 0..@vessels.size {
    every b in 0..@vessels.size {
      a == b or are_clear(@vessels[a].passage, @vessels[b].passage)
    }
  }
  // No other vessel is in a cell while a breaker holds it.
  claim every a in 0..@vessels.size {
    every b in 0..@vessels.size {
      a == b or keep_out(@vessels[a].passage, @vessels[b], @ice, @now)
    }
  }
  claim every vessel in @vessels { is_unbroken(vessel.berth, vessel.passage) }
  // A freighter goes from shelter to shelter, and never stops in between.
  claim every vessel in @vessels {
    vessel.hull == :breaker
      or (@shelters.has(vessel.berth)
        and @shelters.has(vessel.end())
        and is_nonstop(vessel.passage))
  }
  // The ice never counts on a cut that no breaker is coming to make.
  claim every cell in 0..cell_count {
    every cut in @ice.cuts[cell] { cut <= @now or is_promised(@vessels, cell, cut) }
  }
  // And a breaker cuts each cell of its lane, in the minute that it gets there.
  claim every vessel in @vessels {
    vessel.hull != :breaker or every leg in vessel.passage { @ice.cuts[leg.to].has(leg.arrive) }
  }
  // The past isn't rewritten. A cut that has been made stays, and one is only added to those as
  // the clock comes to a breaker's arrival.
  claim every pub method {
    every cell: Cell {
      every cut in (old @ice).cuts[cell] { cut > old @now or @ice.cuts[cell].has(cut) }
    }
  }
  claim every pub method {
    every cell: Cell {
      every cut in @ice.cuts[cell] {
        if cut <= old @now {
          (old @ice).cuts[cell].has(cut)
        } else {
          cut > @now or is_promised(old @vessels, cell, cut)
        }
      }
    }
  }
  // Only `tick` moves the clock, and nothing changes the pack, the forecast or the shelters.
  claim every pub method except [tick] { @now == old @now }
  claim every pub method {
    @ice.pack == old @ice.pack
      and identical(@ice.weather, old @ice.weather)
      and @shelters == old @shelters
  }
  // No vessel is lost, or gets anywhere but by sailing there.
  claim every pub method {
    @vessels.size >= old @vessels.size and every id in 0..old @vessels.size {
      carries_on((old @vessels)[id], @vessels[id], @now)
        or has_moored((old @vessels)[id], @vessels[id], @now)
    }
  }

// Only legs that are still to begin have changed, so the vessel keeps the stretch that it's on.
pub spec fn carries_on(was: Vessel, vessel: Vessel, now: Minute) -> Bool {
  vessel.hull == was.hull
    and vessel.berth == was.berth
    and every k in 0..was.passage.size {
      was.passage[k].depart >= now or vessel.passage.get(k) == was.passage[k]
    }
    and every k in 0..vessel.passage.size {
      vessel.passage[k].depart >= now or was.passage.get(k) == vessel.passage[k]
    }
}

// The vessel has sailed all of its passage, and lies at the end of it.
pub spec fn has_moored(was: Vessel, vessel: Vessel, now: Minute) -> Bool {
  vessel.hull == was.hull
    and vessel.berth == was.end()
    and vessel.passage.is_empty()
    and every leg in was.passage { leg.arrive <= now }
}

// The vessel could sail this passage without a jump or a closed stretch, and in nobody's way.
spec fn is_safe(traffic: Traffic, id: Int, legs: [Leg]) -> Bool {
  require 0 <= id < traffic.vessels.size

  is_unbroken(traffic.vessels[id].berth, legs)
    and every leg in legs { leg.is_open(traffic.ice, traffic.vessels[id].hull) }
    and every other in 0..traffic.vessels.size {
      other == id
        or (are_clear(legs, traffic.vessels[other].passage)
          and keep_out(legs, traffic.vessels[other], traffic.ice, traffic.now)
          and keep_out(
            traffic.vessels[other].passage,
            Vessel { ..traffic.vessels[id], passage: legs },
            traffic.ice,
            traffic.now,
          ))
    }
}

fn is_promised(vessels: [Vessel], cell: Cell, cut: Minute) -> Bool {
  vessels.any(vessel => will_cut(vessel, cell, cut))
}

fn will_cut(vessel: Vessel, cell: Cell, cut: Minute) -> Bool {
  vessel.hull == :breaker and vessel.passage.any(leg => leg.to == cell and leg.arrive == cut)
}

fn are_clear(ours: [Leg], theirs: [Leg]) -> Bool {
  ours.all(leg => theirs.all(other => leg.is_clear_of(other)))
}

// Whether these legs keep out of every cell that another vessel holds, for as long as it does.
fn keep_out(legs: [Leg], other: Vessel, ice: Ice, now: Minute) -> Bool {
  other.hull != :breaker or every k in 0..=other.passage.size {
    not other.stop_after(k, now).is_held(ice)
      or legs.all(leg => leg.keeps_out_of(other.stop_after(k, now)))
  }
}

// The stops at which any breaker but vessel `id` holds a cell, now or later.
pub fn Traffic.held_against(self, id: Int) -> List<Stop> {
  var stops = List<Stop>()
  for other, vessel in @vessels {
    if other == id or vessel.hull != :breaker { continue }
    for k in 0..=vessel.passage.size {
      stop = vessel.stop_after(k, @now)
      if stop.is_held(@ice) and stop.until > @now { stops.push(stop) }
    }
  }

  stops
}

pub fn Traffic.new(take ice: Ice, take shelters: List<Cell>) -> Traffic {
  claim result.now == 0 and result.vessels.is_empty() and result.shelters == shelters
  claim every cuts in result.ice.cuts { cuts.is_empty() }

  if ice.cuts.any(cuts => not cuts.is_empty()) { panic("a winter starts with uncut ice") }
  Traffic { ice, shelters }
}

// Returns the new vessel's id.
pub fn Traffic.launch(edit self, hull: Hull, berth: Cell) -> Int {
  claim @vessels == old @vessels + [Vessel { hull, berth }] and result == old @vessels.size

  if hull != :breaker and not @shelters.has(berth) { panic("a freighter starts in shelter") }
  if hull == :breaker and @ice.pack[berth] > 0 { panic("a breaker starts in open water") }
  @vessels.push(Vessel { hull, berth })
  @vessels.size - 1
}

// Moves on by a minute. A vessel whose passage is over then lies where that ended.
pub fn Traffic.tick(edit self) {
  claim identical(@ice, old @ice) and @now == old @now + 1 and @vessels.size == old @vessels.size
  claim every k in 0..@vessels.size {
    if (old @vessels)[k].passage.all(leg => leg.arrive <= @now) {
      has_moored((old @vessels)[k], @vessels[k], @now)
    } else {
      @vessels[k] == (old @vessels)[k]
    }
  }

  @now += 1
  for id in 0..@vessels.size { @moor_if_arrived(id) }
}

fn Traffic.moor_if_arrived(edit self, id: Int) {
  vessel = @vessels[id]
  if vessel.passage.last() is some(last) and vessel.passage.all(leg => leg.arrive <= @now) {
    @vessels[id] = Vessel { hull: vessel.hull, berth: last.to }
  }
}

// Gives a passage to a freighter that hasn't left shelter, in place of any that it had planned.
// Returns false if that isn't safe.
pub fn Traffic.sail(edit self, id: Int, legs: [Leg]) -> Bool {
  spec ship = (old @vessels)[id]
  claim result
    == (ship.hull != :breaker
      and not ship.is_under_way(@now)
      and is_nonstop(legs)
      and @shelters.has(legs.last()?.to else ship.berth)
      and legs.all(leg => leg.depart >= @now)
      and is_safe(old self, id, legs))

  claim if result { @vessels[id].passage == legs } else { identical(self, old self) }
  claim every other in 0..@vessels.size { other == id or @vessels[other] == (old @vessels)[other] }
  claim identical(@ice, old @ice)

  if @vessels[id].hull == :breaker or @vessels[id].is_under_way(@now) { return false }
  planned = Vessel { ..@vessels[id], passage: legs }
  if not (is_nonstop(legs) and @shelters.has(planned.end())) { return false }
  if not (@lies_ahead(legs) and @allows(id, planned)) { return false }
  @vessels[id] = planned
  true
}

// Adds to the end of a breaker's lane, and promises a cut at each cell on the way. Returns false if
// the lane crosses land or a cell that's held, or is in another vessel's way.
pub fn Traffic.extend_lane(edit self, id: Int, legs: [Leg]) -> Bool {
  spec breaker = (old @vessels)[id]
  claim result
    == (breaker.hull == :breaker
      and legs.all(leg => leg.depart >= @now)
      and is_safe(old self, id, breaker.passage + legs))

  claim if result {
    @vessels[id].passage == breaker.passage + legs
  } else {
    identical(self, old self)
  }

  claim every other in 0..@vessels.size { other == id or @vessels[other] == (old @vessels)[other] }

  if @vessels[id].hull != :breaker { return false }
  planned = Vessel { ..@vessels[id], passage: @vessels[id].passage + legs }
  if not (@lies_ahead(legs) and @allows(id, planned)) { return false }
  @vessels[id] = planned
  promise_cuts(edit @ice, legs)
  true
}

fn promise_cuts(edit ice: Ice, legs: [Leg]) {
  claim ice.pack == old ice.pack and identical(ice.weather, old ice.weather)
  claim every leg in legs { ice.cuts[leg.to].has(leg.arrive) }
  claim every cell: Cell {
    every cut in (old ice).cuts[cell] { ice.cuts[cell].has(cut) }
  }

  claim every cell: Cell {
    every cut in ice.cuts[cell] {
      (old ice).cuts[cell].has(cut) or legs.any(leg => leg.to == cell and leg.arrive == cut)
    }
  }

  for leg in legs { ice.add_cut(leg.to, leg.arrive) }
}

fn Traffic.lies_ahead(self, legs: [Leg]) -> Bool { legs.all(leg => leg.depart >= @now) }

fn Traffic.allows(self, id: Int, planned: Vessel) -> Bool {
  for other_id, other in @vessels {
    if other_id == id { continue }
    if not are_clear(planned.passage, other.passage) { return false }
    if not keep_out(planned.passage, other, @ice, @now) { return false }
    if not keep_out(other.passage, planned, @ice, @now) { return false }
  }

  is_unbroken(planned.berth, planned.passage)
    and planned.passage.all(leg => leg.is_open(@ice, planned.hull))
}

// Takes back the end of a breaker's lane. That leaves the shortest lane which keeps every cut that
// a captain is counting on, and stops in nobody's way.
pub fn Traffic.recall(edit self, id: Int) {
  require 0 <= id < @vessels.size
  claim @vessels[id].passage.is_prefix_of((old @vessels)[id].passage) and not @can_recall(id)
  claim (old @vessels)[id].hull == :breaker or identical(self, old self)
  claim every other in 0..@vessels.size { other == id or @vessels[other] == (old @vessels)[other] }

  while @shorter_lane(id) is some(kept) { @shorten_lane(id, kept) }
}

pub fn Traffic.can_recall(self, id: Int) -> Bool { @shorter_lane(id) is not none }

// How many legs the breaker would keep at the next place back along its lane where it could stop.
fn Traffic.shorter_lane(self, id: Int) -> Int? {
  claim if result is some(kept) {
    can_stop_after(self, id, kept)
  } else {
    every kept in 0..@vessels[id].passage.size { not can_stop_after(self, id, kept) }
  }

  if @vessels[id].hull != :breaker { return none }
  for kept, leg in reverse @vessels[id].passage {
    invariant every cell: Cell { stays_open(self, cell, id, kept + 1) }

    if leg.depart < @now or @is_counted_on(leg.to, id, kept) { return none }
    prove every cell: Cell { stays_open(self, cell, id, kept) } by {
      only_its_own_cell_loses_a_cut(self, cell, id, kept)
    }

    if not @would_block(id, kept) { return kept }
  }

  none
}

// The breaker could give up all but its first `kept` legs, and do no harm.
pub spec fn can_stop_after(traffic: Traffic, id: Int, kept: Int) -> Bool {
  require 0 <= id < traffic.vessels.size

  spec lane = traffic.vessels[id].passage
  traffic.vessels[id].hull == :breaker
    and 0 <= kept < lane.size
    and not traffic.would_block(id, kept)
    and (every k in kept..lane.size { lane[k].depart >= traffic.now })
    and every cell: Cell { stays_open(traffic, cell, id, kept) }
}

// Whoever is due in this cell has a cut to rely on, if she needs one, that the breaker won't lose.
pub spec fn stays_open(traffic: Traffic, cell: Cell, id: Int, kept: Int) -> Bool {
  require 0 <= id < traffic.vessels.size and 0 <= kept

  every vessel in traffic.vessels {
    every leg in vessel.passage {
      (leg.from != cell and leg.to != cell)
        or traffic.ice.pack[cell] <= vessel.hull.limit
        or any cut in traffic.ice.cuts[cell] {
          cut <= leg.depart
            and traffic.ice.weather.growth(cut, leg.arrive) <= vessel.hull.limit
            and not traffic.is_lost(cell, cut, id, kept)
        }
    }
  }
}

proof fn only_its_own_cell_loses_a_cut(traffic: Traffic, cell: Cell, id: Int, kept: Int) {
  require 0 <= id < traffic.vessels.size and 0 <= kept < traffic.vessels[id].passage.size
  require stays_open(traffic, cell, id, kept + 1)
  claim cell == traffic.vessels[id].passage[kept].to or stays_open(traffic, cell, id, kept)
}

// Whether some vessel would come to the cell that a breaker held, if it kept only so many legs.
fn Traffic.would_block(self, id: Int, kept: Int) -> Bool {
  stop = Stop { ..@vessels[id].stop_after(kept, @now), until: for_good }
  stop.is_held(@ice) and any other in 0..@vessels.size {
    other != id and not @vessels[other].passage.all(leg => leg.keeps_out_of(stop))
  }
}

// Whether a cell would be too thick for some vessel's passage, if a breaker kept only so many legs.
fn Traffic.is_counted_on(self, cell: Cell, id: Int, kept: Int) -> Bool {
  proved require 0 <= id < @vessels.size and 0 <= kept
  claim result == not stays_open(self, cell, id, kept)

  lost = @ice.cuts[cell].filter(cut => @is_lost(cell, cut, id, kept))
  @vessels.any(vessel => vessel.passage.any(leg => {
    (leg.from == cell or leg.to == cell)
      and not @ice.stays_within(vessel.hull.limit, cell, leg.depart, leg.arrive, without: lost)
  }))
}

// A cut goes with the leg that makes it, unless another breaker is due there in the same minute.
fn Traffic.is_lost(self, cell: Cell, cut: Minute, id: Int, kept: Int) -> Bool {
  lane = @vessels[id].passage
  (any k in kept..lane.size { lane[k].to == cell and lane[k].arrive == cut })
    and every other in 0..@vessels.size { other == id or not will_cut(@vessels[other], cell, cut) }
}

fn Traffic.shorten_lane(edit self, id: Int, kept: Int) {
  proved require 0 <= id < @vessels.size and can_stop_after(self, id, kept)

  given_up = copy @vessels[id].passage
  @vessels[id].passage.truncate(kept)
  withdraw_cuts(edit @ice, given_up[kept..], @vessels)
  prove every cell: Cell {
    every cut in (old @ice).cuts[cell] {
      (old self).is_lost(cell, cut, id, kept) or @ice.cuts[cell].has(cut)
    }
  }

  prove every vessel in old @vessels {
    every leg in vessel.passage {
      stays_open(old self, leg.from, id, kept) and stays_open(old self, leg.to, id, kept)
    }
  }

  prove every vessel in old @vessels {
    every leg in vessel.passage { leg.is_open(@ice, vessel.hull) }
  }
}

// Another breaker may be due in the same cell at the same minute, and then the cut stays.
fn withdraw_cuts(edit ice: Ice, legs: [Leg], vessels: [Vessel]) {
  claim ice.pack == old ice.pack and identical(ice.weather, old ice.weather)
  claim every cell: Cell {
    every cut in ice.cuts[cell] {
      (old ice).cuts[cell].has(cut)
        and (is_promised(vessels, cell, cut)
          or not legs.any(leg => leg.to == cell and leg.arrive == cut))
    }
  }

  claim every cell: Cell {
    every cut in (old ice).cuts[cell] {
      ice.cuts[cell].has(cut)
        or (legs.any(leg => leg.to == cell and leg.arrive == cut)
          and not is_promised(vessels, cell, cut))
    }
  }

  for leg in legs {
    if not is_promised(vessels, leg.to, leg.arrive) { ice.remove_cut(leg.to, leg.arrive) }
  }
}
