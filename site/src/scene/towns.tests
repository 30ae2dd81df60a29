test "every crate that isn't aboard is drawn once, on its own quay" {
  var stock = Cargo(List.filled(5, (ice_edge, 3)) + List.filled(2, (3, ice_edge)))
  stock.load(7, 3, ice_edge, 3)
  stock.unload(7, 3)
  stock.load(7, 1, ice_edge, 3)
  crates = blocks(stock)[chart.harbors.size..].map(block => block.at)
  expect crates.size == 6
  expect crates.count(at => from_quay(3, at) < 0) == 5
  expect crates.count(at => from_quay(ice_edge, at) < 0) == 1
  for k, at in crates { expect crates[..k].all(other => (other - at).length() > 0.2) }
}

test "a town starts with one lit house, and lights another for every two crates" {
  var stock = Cargo(List.filled(16, (ice_edge, 3)))
  stock.load(7, 5, ice_edge, 3)
  stock.unload(7, 3)
  expect houses(stock).count(house => house.harbor == 3 and house.is_lit) == 3
  expect houses(stock).count(house => house.harbor == 4 and house.is_lit) == 1
}
