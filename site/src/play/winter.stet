// What changes from one winter to the next: the weather, the pack ice, the cargo and the stores.
import random
import shading { Vec2, noise, vec2 }
import ../rules/cargo { Cargo, Harbor, outer_quay, port_count }
import ../rules/grid { Cell }
import ../rules/ice { Ice }
import ../rules/store { Store }
import ../rules/weather { Cold, Weather, centimeter, day, hour }
import ./chart
import ./terrain

pub const days = 8
pub const length = days * day

// The hour on the clock at the first minute.
pub const first_hour = 9

// From this winter on, the towns start with no less.
const leanest = 7

pub data Winter { number: Int }

pub fn Winter.drift(self) -> Vec2 {
  vec2(shading.random(@number * 2), shading.random(@number * 2 + 1)) * 200
}

pub fn Winter.ice(self) -> Ice { Ice(@weather(), cell => @pack_at(cell)) }

// Tugs keep a pool of open water in each port.
fn Winter.pack_at(self, cell: Cell) -> Int {
  at = grid.center(cell)
  if terrain.inland(at) > -0.55 { return ice.land }
  if chart.harbors.any(harbor => (grid.center(harbor.cell) - at).length() < chart.pool_radius) {
    return 0
  }

  terrain.pack_centimeters(at, @drift()).to_int_clamped(0, 190) * centimeter
}

// The forecast runs past the last day, since a passage may too.
fn Winter.weather(self) -> Weather {
  Weather(List.filled_by((days + 2) * 24, hours => @cold_in(hours)))
}

// Nights are colder than days, and cold spells come and go. The first day is always gentle.
fn Winter.cold_in(self, hours: Int) -> Cold {
  spell = shading.smoothstep(0.15, 0.85, noise(@drift() + vec2(F32(hours) / 30, 0)))
  night = (F32(hours + first_hour - 3) / 24 * 6.2832).cos()
  (14 + spell * 17 * shading.smoothstep(6, 48, F32(hours)) + night * 3).to_int_clamped(
    weather.mildest, weather.bitterest,
  )
}

// Each port wants sixteen crates, in three lots, and has eight to send out. Since it sends fewer
// than it gets, the ships that call there always have room for them in the end.
pub fn Winter.cargo(self) -> Cargo {
  var rng = random.new(@number), orders = List<(Harbor, Harbor)>()
  for lot in [6, 4, 6] {
    var ports = List<Harbor>()
    for port in 0..port_count { ports.push(port) }
    rng.shuffle(edit ports)
    for port in ports { orders.grow_by(lot, (outer_quay, port)) }
  }

  for port in 0..port_count { orders.grow_by(8, (port, outer_quay)) }
  Cargo(orders)
}

// What each port starts with. The first winter favors the far ones, and the others deal by chance.
pub fn Winter.stores(self) -> List<Store> {
  least = 24 - 2 * (min(@number, leanest) - 1)
  var hours = List.filled_by(port_count, port => least + 4 * port), rng = random.stream(@number, 1)
  if @number > 1 { rng.shuffle(edit hours) }
  hours.map(it => Store(it * hour))
}
