import ../helpers/names { cell_of, fugley }
import ../rules/passage { Hull }

test "every shelter is open water, whatever the winter" (number: u8) {
  frozen = Winter { number }.ice()
  expect chart.shelters().all(cell => frozen.pack[cell] == 0)
  expect frozen.pack.all(thickness => thickness == ice.land or thickness <= Hull.breaker.limit)
}

test "there are a dozen ports and an anchorage for each freighter, all in different cells" {
  expect Set.of(chart.shelters()).size == 12 + 14
  expect chart.harbor_at(cell_of(fugley)) == fugley
  expect chart.harbor_at(chart.anchorages[5]) == outer_quay
  expect chart.harbor_at(chart.breaker_berths[0]) is none
}

// Game's claims about where crates move go by `harbor_at`, as its code does.
test "each port's cell is in that harbor, the anchorages are the Outer Quay's, and that's all" {
  for port in 0..port_count { expect chart.harbor_at(cell_of(port)) == port }
  expect chart.anchorages.all(cell => chart.harbor_at(cell) == outer_quay)
  expect List.filled_by(grid.cell_count, cell => chart.harbor_at(cell)).count(it => it is not none)
    == 12 + 14
}

test "each winter has its own ice, and the same amount of cargo" {
  (first, second) = (Winter { number: 1 }, Winter { number: 2 })
  expect first.ice().pack != second.ice().pack
  expect first.cargo().crates != second.cargo().crates
  expect [first, second].all(
    it => it.cargo().total == 288 and it.cargo().count_at(:quay(outer_quay)) == 192
  )
}

fn hours_in(number: Int) -> List<Int> { Winter { number }.stores().map(store => store.left / 60) }

expect hours_in(1) == [24, 28, 32, 36, 40, 44, 48, 52, 56, 60, 64, 68]

test "each later winter deals two hours less, until the seventh" {
  (number, least) = each((2, 22), (3, 20), (6, 14), (7, 12), (8, 12), (500, 12))
  expect hours_in(number).sorted() == List.filled_by(12, k => least + 4 * k)
}

test "each winter deals its stores in an order of its own" {
  orders = List.filled_by(50, k => hours_in(k + 1)).map(hours => hours.map(it => it - hours[0]))
  expect Set.of(orders).size == 50
}
