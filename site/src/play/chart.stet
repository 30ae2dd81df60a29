// The places that are the same every winter: the harbors, and the anchorages off the Outer Quay.
import shading { Vec2, vec2 }
import ../rules/cargo { Harbor, outer_quay, port_count }
import ../rules/grid { Cell }
import ./terrain

// Ships call at `cell`, and the town lies in the direction `shoreward` from there.
pub data Site { name: Text, cell: Cell, shoreward: Vec2 }

const north = vec2(0, -1)
const south = vec2(0, 1)
const east = vec2(1, 0)

// The ports run from A to L, so that a ship's flag can be one letter.
pub const harbors: [Site; 13] = [
  site("Alnes", vec2(19, 9), north),
  site("Birka", vec2(21, 31), south),
  site("Calf Isle", vec2(26, 17), south),
  site("Dalvik", vec2(35, 9), north),
  site("Eidsund", vec2(33, 31), south),
  site("Fugley", vec2(40, 21), north),
  site("Grimsa", vec2(46, 9), north),
  site("Holm", vec2(41, 24), south),
  site("Isvik", vec2(54, 10), east),
  site("Jarlsund", vec2(51, 31), south),
  site("Kvalnes", vec2(49, 19.5), east),
  site("Lysvik", vec2(55, 27), east),
  site("Outer Quay", vec2(8, 20), vec2(-1, 0)),
]

// A harbor is a little way off the first land that lies in this direction from a point at sea.
fn site(name: Str, offing: Vec2, shoreward: Vec2) -> Site {
  var at = offing
  while terrain.inland(at + shoreward * 1.7) < 0 { at += shoreward * 0.1 }
  Site { name, cell: grid.cell_under(at), shoreward }
}

// The open water in a port reaches this far from its cell.
pub const pool_radius: F32 = 1.85

// The port whose pool a cell is in.
pub fn pool_at(cell: Cell) -> Int? {
  at = grid.center(cell)
  harbors[..port_count].find_where(port => (grid.center(port.cell) - at).length() < pool_radius)
}

pub const anchorage_count = 14

// Each freighter has its own anchorage, in one of two ranks off the Outer Quay.
pub const anchorages: List<Cell> = List.filled_by(anchorage_count, k => {
  grid.cell_under(vec2(7.2 + F32(k % 2) * 3.2, 13.6 + F32(k)))
})

pub const breaker_berths: List<Cell> =
  [vec2(13.4, 20), vec2(13.2, 15), vec2(13.2, 25)].map(grid.cell_under)

pub fn shelters() -> List<Cell> { harbors[..port_count].map(port => port.cell) + anchorages }

pub fn harbor_at(cell: Cell) -> Harbor? {
  if anchorages.has(cell) { return outer_quay }
  Harbor.of(try harbors[..port_count].find_where(port => port.cell == cell))
}
