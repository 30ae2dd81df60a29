// In every test, a port's name stands for its number, and a vessel's for its id. The functions give
// their places.
import shading { Vec2 }
import ../play/chart
import ../play/fleet { roster }
import ../rules/cargo { Harbor }
import ../rules/grid { Cell }

pub const alnes = port_named("Alnes")
pub const birka = port_named("Birka")
pub const calf_isle = port_named("Calf Isle")
pub const dalvik = port_named("Dalvik")
pub const eidsund = port_named("Eidsund")
pub const fugley = port_named("Fugley")
pub const grimsa = port_named("Grimsa")
pub const holm = port_named("Holm")
pub const isvik = port_named("Isvik")
pub const jarlsund = port_named("Jarlsund")
pub const kvalnes = port_named("Kvalnes")
pub const lysvik = port_named("Lysvik")

pub const sisu = vessel_named("Sisu")
pub const ymer = vessel_named("Ymer")
pub const tarmo = vessel_named("Tarmo")
pub const tern = vessel_named("Tern")
pub const dunlin = vessel_named("Dunlin")
pub const plover = vessel_named("Plover")
pub const pipit = vessel_named("Pipit")
pub const wren = vessel_named("Wren")
pub const linnet = vessel_named("Linnet")
pub const eider = vessel_named("Eider")
pub const fulmar = vessel_named("Fulmar")
pub const skua = vessel_named("Skua")
pub const gannet = vessel_named("Gannet")
pub const puffin = vessel_named("Puffin")
pub const walrus = vessel_named("Walrus")
pub const narwhal = vessel_named("Narwhal")
pub const bowhead = vessel_named("Bowhead")

pub fn cell_of(harbor: Harbor) -> Cell { chart.harbors[harbor].cell }

// The point of the sea that's in the middle of a harbor's pool.
pub fn pool_of(harbor: Harbor) -> Vec2 { grid.center(cell_of(harbor)) }

// The point of the sea where a vessel lies as a winter begins.
pub fn berth_of(id: Int) -> Vec2 { grid.center(fleet.home(id)) }

fn port_named(name: Str) -> Int {
  chart.harbors.find_where(harbor => harbor.name == name) else panic("no port is called {name}")
}

fn vessel_named(name: Str) -> Int {
  roster.find_where(ship => ship.name == name) else panic("no vessel is called {name}")
}
