// What a freighter does when she moors: she lands her crates, loads others and looks for a passage.
part of game

fn Game.call_at_harbor(edit self, id: Int) {
  proved require 0 <= id < roster.size and @traffic.vessels[id].passage.is_empty()
  claim are_fair_moves(old @cargo, @cargo, @traffic)
    and are_moved_by(id, id + 1, old @cargo, @cargo)
  claim @traffic.now == old @traffic.now
  claim every other in 0..roster.size { other == id or is_left_alone(other, old self, self) }

  harbor = chart.harbor_at(@traffic.vessels[id].berth) else panic("every shelter is in a harbor")
  crates = @cargo.count_for(harbor, :aboard(id))
  @cargo.unload(id, harbor)
  if crates > 0 {
    @landings.push(Landing { ship: id, harbor, crates, time: @traffic.now })
    if harbor != outer_quay { @stores[harbor].take_in(crates) }
  }

  @load(id, harbor)
  _ = @look_for_passage(id)
}

fn Game.load(edit self, id: Int, harbor: Harbor) {
  bound_for = (@cargo.next_stop(:aboard(id)) else @next_to_load(harbor)) else return
  @cargo.load(id, fleet.capacity(roster[id].hull), harbor, bound_for)
  if @first is some(port) and not @cargo.has_more_for(port) { @first = none }
}

// Whose crates an empty freighter takes on in a harbor.
fn Game.next_to_load(self, harbor: Harbor) -> Harbor? {
  if harbor == outer_quay and @first is some(port) { return port }
  @cargo.next_stop(:quay(harbor))
}

// A ship has the same passage and the same cargo.
spec fn is_left_alone(id: Int, was: Game, game: Game) -> Bool {
  require 0 <= id < roster.size

  game.traffic.vessels[id] == was.traffic.vessels[id]
    and carries_the_same(id, was.cargo, game.cargo)
}

// Every crate that has moved was put on or taken off a ship whose id is in `from..until`.
spec fn are_moved_by(from: Int, until: Int, was: Cargo, cargo: Cargo) -> Bool {
  cargo.crates.size == was.crates.size and every k in 0..cargo.crates.size {
    cargo.crates[k] == was.crates[k]
      or (cargo.crates[k].place is :aboard(id) and from <= id < until)
      or (was.crates[k].place is :aboard(id) and from <= id < until)
  }
}
