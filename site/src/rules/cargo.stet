// The winter's crates. None is made or lost after the start, and each is in just one place.

// The dozen ports come first, and then the Outer Quay.
pub const port_count = 12
pub const outer_quay = 12
pub type Harbor = Int where 0 <= it <= outer_quay
pub type Port = Int where 0 <= it < port_count

pub type Place = quay(Harbor) | aboard(ship: Int) | delivered(Harbor)
pub data Crate { place: Place, bound_for: Harbor }

pub type Cargo { pub readonly crates: List<Crate>, pub readonly total: Int }
  // Every crate is on a quay, aboard or delivered.
  claim @total == @crates.count(is_on_quay) + @crates.count(is_aboard) + @crates.count(is_delivered)
  // No crate is delivered to the wrong harbor.
  claim every crate in @crates {
    not is_delivered(crate) or crate.place == :delivered(crate.bound_for)
  }

fn is_on_quay(crate: Crate) -> Bool { crate.place is :quay(_) }
fn is_aboard(crate: Crate) -> Bool { crate.place is :aboard(_) }
fn is_delivered(crate: Crate) -> Bool { crate.place is :delivered(_) }

// Each order is one crate, from a harbor's quay to another harbor.
pub fn Cargo.new(orders: [(Harbor, Harbor)]) -> Cargo {
  claim result.total == orders.size
  claim result.crates == orders.map(((from, to)) => Crate { place: :quay(from), bound_for: to })

  var crates = List<Crate>()
  for (from, to) in orders { crates.push(Crate { place: :quay(from), bound_for: to }) }
  Cargo { crates, total: orders.size }
}

pub fn Cargo.on_quays(self) -> Int { @crates.count(is_on_quay) }
pub fn Cargo.aboard(self) -> Int { @crates.count(is_aboard) }
pub fn Cargo.delivered(self) -> Int { @crates.count(is_delivered) }
pub fn Cargo.count_at(self, place: Place) -> Int { @crates.count(crate => crate.place == place) }

pub fn Cargo.count_for(self, bound_for: Harbor, place: Place) -> Int {
  @crates.count(crate => crate == Crate { place, bound_for })
}

// Whether the Outer Quay has any crates for a port.
pub fn Cargo.has_more_for(self, port: Port) -> Bool {
  @crates.has(Crate { place: :quay(outer_quay), bound_for: port })
}

// Whether any ship has crates for a port.
pub fn Cargo.has_aboard_for(self, port: Port) -> Bool {
  @crates.any(crate => is_aboard(crate) and crate.bound_for == port)
}

// Where the first of the crates in a place is going.
pub fn Cargo.next_stop(self, place: Place) -> Harbor? {
  @crates.first_where(crate => crate.place == place)?.bound_for
}

pub spec fn carries_the_same(ship: Int, was: Cargo, cargo: Cargo) -> Bool {
  cargo.next_stop(:aboard(ship)) == was.next_stop(:aboard(ship)) and every harbor: Harbor {
    cargo.count_for(harbor, :aboard(ship)) == was.count_for(harbor, :aboard(ship))
  }
}

// Fills a ship from a harbor's quay, with crates that are all going to the same place.
pub fn Cargo.load(edit self, ship: Int, capacity: Int, harbor: Harbor, bound_for: Harbor) {
  spec waiting = Crate { place: :quay(harbor), bound_for }
  spec loaded = Crate { place: :aboard(ship), bound_for }
  claim @total == old @total and @crates.size == old @crates.size
  claim every k in 0..@crates.size {
    @crates[k] == (old @crates)[k] or ((old @crates)[k] == waiting and @crates[k] == loaded)
  }

  claim @count_at(:aboard(ship)) <= max(capacity, old @count_at(:aboard(ship)))
  claim @count_at(:aboard(ship)) >= capacity or not @crates.has(waiting)
  claim every other: Int {
    other == ship or @count_at(:aboard(other)) == (old self).count_at(:aboard(other))
  }

  claim every quay: Harbor {
    @count_at(:delivered(quay)) == (old self).count_at(:delivered(quay))
  }

  claim every other: Int { other == ship or carries_the_same(other, old self, self) }

  var held = @count_at(:aboard(ship))
  for k in 0..@crates.size {
    invariant held == @count_at(:aboard(ship))
    invariant held >= capacity or every done in 0..k { @crates[done] != waiting }

    if held < capacity and @crates[k] == (Crate { place: :quay(harbor), bound_for }) {
      @crates[k] = Crate { place: :aboard(ship), bound_for }
      held += 1
    }
  }
}

// Puts all of a ship's crates on a harbor's quay. Each has kept its place in the order of loading.
pub fn Cargo.put_back(edit self, ship: Int, harbor: Harbor) {
  claim @total == old @total and @crates.size == old @crates.size
  claim every k in 0..@crates.size {
    @crates[k]
      == if (old @crates)[k].place == :aboard(ship) {
        Crate { place: :quay(harbor), bound_for: (old @crates)[k].bound_for }
      } else {
        (old @crates)[k]
      }
  }

  claim @count_at(:aboard(ship)) == 0
  claim every other: Int {
    other == ship or @count_at(:aboard(other)) == (old self).count_at(:aboard(other))
  }

  claim every quay: Harbor {
    @count_at(:delivered(quay)) == (old self).count_at(:delivered(quay))
  }

  claim every other: Int { other == ship or carries_the_same(other, old self, self) }

  for k in 0..@crates.size {
    if @crates[k].place == :aboard(ship) { @crates[k].place = :quay(harbor) }
  }
}

// Delivers the crates that a ship has for this harbor, and leaves the others aboard.
pub fn Cargo.unload(edit self, ship: Int, harbor: Harbor) {
  spec due = Crate { place: :aboard(ship), bound_for: harbor }
  spec landed = Crate { place: :delivered(harbor), bound_for: harbor }
  claim @total == old @total and @crates.size == old @crates.size
  claim every k in 0..@crates.size {
    @crates[k] == (if (old @crates)[k] == due { landed } else { (old @crates)[k] })
  }

  claim every id: Int { @count_at(:aboard(id)) <= (old self).count_at(:aboard(id)) }
  claim every other: Int { other == ship or carries_the_same(other, old self, self) }
  claim @count_at(:delivered(harbor))
    == (old self).count_at(:delivered(harbor)) + (old self).count_for(harbor, :aboard(ship))
  claim every other: Harbor {
    other == harbor or @count_at(:delivered(other)) == (old self).count_at(:delivered(other))
  }

  for k in 0..@crates.size {
    if @crates[k] == (Crate { place: :aboard(ship), bound_for: harbor }) {
      @crates[k] = Crate { place: :delivered(harbor), bound_for: harbor }
    }
  }
}
