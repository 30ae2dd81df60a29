// Every vessel's passage, and the ice that they sail through. Other modules propose passages, but
// only this one can accept them, so its rules hold whatever the captains or the player try.
import ./grid { Cell, cell_count }
import ./ice { Ice }
import ./passage { Hull, Leg, Vessel, is_nonstop, is_unbroken }
import ./weather { Minute }

pub type Traffic {
  pub readonly now: Minute = 0,
  pub readonly ice: Ice,
  pub readonly shelters: List<Cell>,
  pub readonly vessels: List<Vessel> = [],
}
  // Every stretch is thin enough for a vessel's hull, for as long as the vessel is on it.
  claim every vessel in @vessels {
    every leg in vessel.passage { leg.is_open(@ice, vessel.hull) }
  }
  // No two vessels are ever on one stretch, going the same way.
  claim every a in 0..@vessels.size {
    every b in 0..@vessels.size {
      a == b or are_clear(@vessels[a].passage, @vessels[b].passage)
    }
  }
  claim every vessel in @vessels { is_unbroken(vessel.berth, vessel.passage) }
  // A freighter goes from shelter to shelter, and never stops in between.
  claim every vessel in @vessels {
    vessel.hull == :breaker
      or (@shelters.has(vessel.berth)
        and @shelters.has(vessel.end())
        and is_nonstop(vessel.passage))
  }
  // The ice never counts on a cut that no breaker is coming to make.
  claim every cell in 0..cell_count {
    every cut in @ice.cuts[cell] { cut <= @now or is_promised(@vessels, cell, cut) }
  }

fn is_promised(vessels: [Vessel], cell: Cell, cut: Minute) -> Bool {
  vessels.any(
    vessel => vessel.hull == :breaker
      and vessel.passage.any(leg => leg.to == cell and leg.arrive == cut)
  )
}

fn are_clear(ours: [Leg], theirs: [Leg]) -> Bool {
  ours.all(leg => theirs.all(other => leg.is_clear_of(other)))
}

pub fn Traffic.new(take ice: Ice, take shelters: List<Cell>) -> Traffic {
  if ice.cuts.any(cuts => not cuts.is_empty()) { panic("a winter starts with uncut ice") }
  Traffic { ice, shelters }
}

// Returns the new vessel's id.
pub fn Traffic.launch(edit self, hull: Hull, berth: Cell) -> Int {
  if hull != :breaker and not @shelters.has(berth) { panic("a freighter starts in shelter") }
  @vessels.push(Vessel { hull, berth })
  @vessels.size - 1
}

// Moves on by a minute. A vessel whose passage is over then lies where that ended.
pub fn Traffic.tick(edit self) {
  claim identical(@ice, old @ice)
  claim every k in 0..@vessels.size {
    @vessels[k] == (old @vessels)[k] or (old @vessels)[k].passage.all(leg => leg.arrive <= @now)
  }

  @now += 1
  for id in 0..@vessels.size { @moor_if_arrived(id) }
}

fn Traffic.moor_if_arrived(edit self, id: Int) {
  vessel = @vessels[id]
  if vessel.passage.last() is some(last) and vessel.passage.all(leg => leg.arrive <= @now) {
    @vessels[id] = Vessel { hull: vessel.hull, berth: last.to }
  }
}

// Gives a passage to a freighter that hasn't left shelter, in place of any that it had planned.
// Returns false if that isn't safe.
pub fn Traffic.sail(edit self, id: Int, legs: [Leg]) -> Bool {
  claim if result { @vessels[id].passage == legs } else { identical(self, old self) }
  claim if result {
    not (old @vessels)[id].is_under_way(@now) and legs.all(leg => leg.depart >= @now)
  }

  claim every other in 0..@vessels.size { other == id or @vessels[other] == (old @vessels)[other] }
  claim identical(@ice, old @ice)

  if @vessels[id].hull == :breaker or @vessels[id].is_under_way(@now) { return false }
  planned = Vessel { ..@vessels[id], passage: legs }
  if not (is_nonstop(legs) and @shelters.has(planned.end())) { return false }
  if not (@lies_ahead(legs) and @allows(id, planned)) { return false }
  @vessels[id] = planned
  true
}

// Adds to the end of a breaker's lane, and promises a cut at each cell on the way. Returns false if
// the lane crosses land or is in another vessel's way.
pub fn Traffic.extend_lane(edit self, id: Int, legs: [Leg]) -> Bool {
  claim if result { (old @vessels)[id].hull == :breaker } else { identical(self, old self) }
  claim every other in 0..@vessels.size { other == id or @vessels[other] == (old @vessels)[other] }

  if @vessels[id].hull != :breaker { return false }
  planned = Vessel { ..@vessels[id], passage: @vessels[id].passage + legs }
  if not (@lies_ahead(legs) and @allows(id, planned)) { return false }
  @vessels[id] = planned
  for leg in legs { @promise_cut(leg) }
  true
}

fn Traffic.promise_cut(edit self, leg: Leg) {
  proved require is_promised(@vessels, leg.to, leg.arrive)

  @ice.add_cut(leg.to, leg.arrive)
}

fn Traffic.lies_ahead(self, legs: [Leg]) -> Bool { legs.all(leg => leg.depart >= @now) }

fn Traffic.allows(self, id: Int, planned: Vessel) -> Bool {
  for other_id, other in @vessels {
    if other_id != id and not are_clear(planned.passage, other.passage) { return false }
  }

  is_unbroken(planned.berth, planned.passage)
    and planned.passage.all(leg => leg.is_open(@ice, planned.hull))
}

// Takes back the end of a breaker's lane, as far as the last cut that a captain is counting on.
pub fn Traffic.recall(edit self, id: Int) {
  claim (old @vessels)[id].hull == :breaker or identical(self, old self)
  claim every other in 0..@vessels.size { other == id or @vessels[other] == (old @vessels)[other] }

  while @can_recall(id) { @drop_last_leg(id) }
}

pub fn Traffic.can_recall(self, id: Int) -> Bool {
  @vessels[id].hull == :breaker
    and @vessels[id].passage.last() is some(last)
    and last.depart >= @now
    and not @is_counted_on(last.to, last.arrive)
}

// Whether any vessel will need the cell after a cut at this time, and couldn't force it alone.
fn Traffic.is_counted_on(self, cell: Cell, cut: Minute) -> Bool {
  @vessels.any(
    vessel => @ice.pack[cell] > vessel.hull.limit
      and vessel.passage.any(leg => (leg.from == cell or leg.to == cell) and leg.depart >= cut)
  )
}

fn Traffic.drop_last_leg(edit self, id: Int) {
  proved require 0 <= id < @vessels.size and @can_recall(id)

  last = @vessels[id].passage.pop() else panic("a lane that can be recalled has a leg")

  // Another breaker may be due in the same cell at the same minute.
  if not is_promised(@vessels, last.to, last.arrive) { @ice.remove_cut(last.to, last.arrive) }
}
