fn sample() -> Cargo {
  Cargo([(outer_quay, 3), (outer_quay, 4), (outer_quay, 3), (outer_quay, 3), (5, 3)])
}

fn tally(cargo: Cargo) -> (Int, Int, Int) { (cargo.on_quays(), cargo.aboard(), cargo.delivered()) }

test "a ship loads what it has room for, and delivers it only at the right port" {
  var cargo = sample()
  cargo.load(7, 2, outer_quay, 3)
  expect tally(cargo) == (3, 2, 0)
  cargo.unload(7, 4)
  cargo.unload(8, 3)
  expect tally(cargo) == (3, 2, 0)
  cargo.unload(7, 3)
  expect tally(cargo) == (3, 0, 2)
}

test "a ship leaves crates that are on another quay or for another port" {
  var cargo = sample()
  cargo.load(7, 9, outer_quay, 3)
  expect cargo.count_at(:aboard(7)) == 3
  expect cargo.next_stop(:aboard(7)) == 3
  expect cargo.next_stop(:quay(outer_quay)) == 4
  expect cargo.next_stop(:quay(3)) is none
}

test "crates that are put back are next in line again, and another ship keeps hers" {
  var cargo = sample()
  cargo.load(7, 2, outer_quay, 3)
  cargo.load(8, 2, outer_quay, 4)
  cargo.put_back(7, outer_quay)
  expect tally(cargo) == (4, 1, 0) and cargo.next_stop(:quay(outer_quay)) == 3
  cargo.put_back(8, outer_quay)
  expect cargo.crates == sample().crates
}
