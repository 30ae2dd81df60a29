// A passage is a timetable: the stretches that a vessel will sail, and when.
import ./grid { Cell }
import ./ice { Ice }
import ./weather { Minute, centimeter }

// `limit` is the thickest ice that a hull can enter, and `pace` is its minutes for a stretch of
// open water.
pub table Hull | limit: Int       | pace: Int {
  light        | 12 * centimeter  | 11
  medium       | 25 * centimeter  | 10
  strong       | 50 * centimeter  | 9
  breaker      | 200 * centimeter | 8
}

// One stretch of a passage, from a cell to its neighbor.
pub data Leg { from: Cell, to: Cell, depart: Minute, arrive: Minute }

// Both ends of the stretch have to be thin enough for as long as the vessel is on it.
pub fn Leg.is_open(self, ice: Ice, hull: Hull) -> Bool {
  ice.stays_within(hull.limit, @from, @depart, @arrive)
    and ice.stays_within(hull.limit, @to, @depart, @arrive)
}

// A stretch takes one vessel at a time in each direction. Vessels that meet keep to starboard.
pub fn Leg.is_clear_of(self, other: Leg) -> Bool {
  @from != other.from or @to != other.to or @arrive <= other.depart or other.arrive <= @depart
}

// Whether the legs lead on from `start`, one cell at a time, with no jump and no time travel.
pub fn is_unbroken(start: Cell, legs: [Leg]) -> Bool {
  claim result == every k in 0..legs.size { leads_on(start, legs, k) }

  for k in 0..legs.size {
    if not leads_on(start, legs, k) { return false }
  }

  true
}

fn leads_on(start: Cell, legs: [Leg], k: Int) -> Bool {
  leg = legs[k]
  is_joined = if k == 0 {
    leg.from == start
  } else {
    leg.from == legs[k - 1].to and legs[k - 1].arrive <= leg.depart
  }

  is_joined and leg.depart < leg.arrive and grid.steps_between(leg.from, leg.to) == 1
}

// Whether each leg begins in the minute that the last one ends.
pub fn is_nonstop(legs: [Leg]) -> Bool {
  claim result == every k in 1..legs.size { legs[k - 1].arrive == legs[k].depart }

  for k in 1..legs.size {
    if legs[k - 1].arrive != legs[k].depart { return false }
  }

  true
}

// `berth` is where the vessel lies, or where its passage began.
pub data Vessel { hull: Hull, berth: Cell, passage: List<Leg> = [] }

// Where it will be once its passage is over.
pub fn Vessel.end(self) -> Cell { @passage.last()?.to else @berth }

pub fn Vessel.is_under_way(self, now: Minute) -> Bool {
  @passage.first() is some(first) and first.depart <= now
}

// A vessel lies in a cell from one time until another, which is `for_good` if it has no leg to
// leave by.
pub data Stop { cell: Cell, from: Minute, until: Minute }

pub const for_good: Minute = 1_000_000_000

// Where it lies once it has sailed this many legs. If it goes straight on, that takes no time.
pub fn Vessel.stop_after(self, legs: Int, now: Minute) -> Stop {
  until = @passage.get(legs)?.depart else for_good
  if legs == 0 { return Stop { cell: @berth, from: now, until } }
  Stop { cell: @passage[legs - 1].to, from: @passage[legs - 1].arrive, until }
}

// A breaker holds its cell if it stops in the ice. Open sea and the ports' pools have room to pass.
pub fn Stop.is_held(self, ice: Ice) -> Bool { @from < @until and ice.pack[@cell] > 0 }

// A stretch to or from a stop's cell has to be over before the stop begins, or wait until it ends.
pub fn Leg.keeps_out_of(self, stop: Stop) -> Bool {
  (@from != stop.cell and @to != stop.cell) or @arrive < stop.from or stop.until <= @depart
}
