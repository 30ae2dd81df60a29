// How each town stands, by its stores and the landings that are planned there.
import ../rules/cargo { Port, port_count }
import ../rules/weather { hour }
import ./chart
import ./fleet { breaker_count, roster }
import ./game { Game, Landing }
import ./winter

const hours_of_warning = 12

pub type Outlook = stocked | lit | in_danger | dark

pub fn of_town(game: Game, port: Port) -> Outlook {
  store = game.stores[port]
  if store.is_dark() { return :dark }
  if store.lasts_until() >= winter.length { return :stocked }
  if store.left > hours_of_warning * hour or is_landing_in_time(game, port) { return :lit }
  :in_danger
}

// Whether a freighter is bound for a town that's dark or in danger.
pub fn is_needed(game: Game, id: Int) -> Bool {
  game.bound_for(id) is some(harbor)
    and Port.of(harbor) is some(port)
    and of_town(game, port) is :dark | :in_danger
}

// Crates that land in the very minute that the stores run out are in time.
fn is_landing_in_time(game: Game, port: Port) -> Bool {
  next_landing(game, port) is some(landing) and landing.time <= game.stores[port].lasts_until()
}

pub fn next_landing(game: Game, port: Port) -> Landing? {
  claim if result is some(next) {
    next.harbor == port and game.planned_landing(next.ship) == next
  }

  claim every id in breaker_count..roster.size {
    if game.planned_landing(id) is some(plan) and plan.harbor == port {
      result is some(next) and next.time <= plan.time
    }
  }

  var next: Landing? = none
  for id in breaker_count..roster.size {
    // This is only to save looking through the cargo of every ship.
    if game.traffic.vessels[id].end() != chart.harbors[port].cell { continue }
    landing = game.planned_landing(id) else continue
    if landing.harbor != port { continue }
    if next is some(soonest) and soonest.time <= landing.time { continue }
    next = landing
  }

  next
}

// A town's crates that are still at the Outer Quay, or aboard.
pub fn crates_to_come(game: Game, port: Port) -> Int {
  game.cargo.crates.count(crate => crate.bound_for == port and crate.place is not :delivered(_))
}

// What an order would do for a town. One that's `relit_later` is lit now, and would go dark first.
pub type Relief = relit | out_of_danger | relit_later

// The towns that would be better off in `outcome`, which is `game` with some other orders.
pub fn relieved(game: Game, outcome: Game, relief: Relief) -> List<Port> {
  var ports = List<Port>()
  for port in 0..port_count {
    if relief_of(game, outcome, port) == relief { ports.push(port) }
  }

  ports
}

fn relief_of(game: Game, outcome: Game, port: Port) -> Relief? {
  landing = try next_landing(outcome, port)
  if next_landing(game, port) is some(planned) and planned.time <= landing.time { return none }
  match of_town(game, port) {
    :dark => :relit
    :in_danger => if is_landing_in_time(outcome, port) { :out_of_danger } else { :relit_later }
    :lit | :stocked => none
  }
}
