// How thick the ice is in each cell, at any time in the past or the future.
import ./grid { Cell, cell_count }
import ./weather { Minute, Weather, centimeter }

// Land counts as ice that's too thick for anything to break.
pub const land = 10_000 * centimeter

// `pack` is each cell's thickness if it's left alone. `cuts` has the times at which a breaker has
// reached each cell, or has promised to, in no order.
pub type Ice {
  pub readonly weather: Frozen<Weather>,
  pub readonly pack: List<Int>,
  pub readonly cuts: List<List<Minute>>,
} where pack.size == cell_count and cuts.size == cell_count

pub fn Ice.new(take weather: Weather, pack_at: fn(Cell) -> Int) -> Ice {
  Ice {
    weather: Frozen.of(weather),
    pack: List.filled_by(cell_count, cell => pack_at(cell)),
    cuts: List.filled(cell_count, List<Minute>()),
  }
}

// A cell has the ice that has grown since it was last cut, but never more than the pack around it.
pub fn Ice.thickness(self, cell: Cell, time: Minute) -> Int {
  claim result <= @pack[cell]
  claim every cut in @cuts[cell] { cut > time or result <= @weather.growth(cut, time) }
  claim result == @pack[cell]
    or any cut in @cuts[cell] { cut <= time and result == @weather.growth(cut, time) }

  var thinnest = @pack[cell]
  for cut in @cuts[cell] {
    if cut <= time { thinnest = min(thinnest, @weather.growth(cut, time)) }
  }

  thinnest
}

// Whether a cell is sure to be no thicker than `limit` from one time until another, even
// `without` the cuts at some given minutes.
pub fn Ice.stays_within(
  self,
  limit: Int,
  cell: Cell,
  from: Minute,
  until: Minute,
  without: [Minute] = [],
) -> Bool {
  @pack[cell] <= limit
    or @cuts[cell].any(
      cut => cut <= from and not without.has(cut) and @weather.growth(cut, until) <= limit
    )
}

pub fn Ice.add_cut(edit self, cell: Cell, time: Minute) { @cuts[cell].push(time) }

pub fn Ice.remove_cut(edit self, cell: Cell, time: Minute) {
  @cuts[cell].retain(cut => cut != time)
}

// The quick test that captains use agrees with the ice at every minute in between.
pub proof fn stays_within_is_sound(
  ice: Ice,
  limit: Int,
  cell: Cell,
  from: Minute,
  until: Minute,
  time: Minute,
) {
  require ice.stays_within(limit, cell, from, until) and from <= time <= until
  claim ice.thickness(cell, time) <= limit
}

// Until it's cut again, a channel gets thicker every minute, up to the thickness of the pack.
pub proof fn channels_close(ice: Ice, cell: Cell, earlier: Minute, later: Minute) {
  require earlier < later
  require every cut in ice.cuts[cell] { cut <= earlier or cut > later }
  claim ice.thickness(cell, later) > ice.thickness(cell, earlier)
    or ice.thickness(cell, later) == ice.pack[cell]
}
