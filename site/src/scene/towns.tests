import shading { Camera2d }
import ../helpers/names { dalvik, eidsund, wren }
import ./air

test "every crate that isn't aboard is drawn once, on its own quay" {
  var stock = Cargo(List.filled(5, (outer_quay, dalvik)) + List.filled(2, (dalvik, outer_quay)))
  stock.load(wren, 3, outer_quay, dalvik)
  stock.unload(wren, dalvik)
  stock.load(wren, 1, outer_quay, dalvik)
  crates = blocks(stock)[chart.harbors.size..].map(block => block.at)
  expect crates.size == 6
  expect crates.count(at => from_quay(dalvik, at) < 0) == 5
  expect crates.count(at => from_quay(outer_quay, at) < 0) == 1
  for k, at in crates { expect crates[..k].all(other => (other - at).length() > 0.2) }
}

test "a town starts with one lit house, and lights another for every two crates" {
  var stock = Cargo(List.filled(16, (outer_quay, dalvik)))
  stock.load(wren, 5, outer_quay, dalvik)
  stock.unload(wren, dalvik)
  expect houses(stock, _ => false).count(house => house.harbor == dalvik and house.is_lit) == 3
  expect houses(stock, _ => false).count(house => house.harbor == eidsund and house.is_lit) == 1
}

test "a dark town has no window lit and no smoke, however many crates it has had" {
  var stock = Cargo(List.filled(16, (outer_quay, dalvik)))
  stock.load(wren, 6, outer_quay, dalvik)
  stock.unload(wren, dalvik)
  noon = Sky(Camera2d { top_left: vec2(0, 0), size: vec2(60, 40) }, 0.05, 0, 0)
  all = houses(stock, harbor => harbor == dalvik)
  (dark, others) =
    (all.filter(house => house.harbor == dalvik), all.filter(house => house.harbor != dalvik))
  expect not dark.any(house => house.is_lit) and air.smoke([], dark, noon).is_empty()
  expect others.count(house => house.is_lit) == 12 and not air.smoke([], others, noon).is_empty()
}
