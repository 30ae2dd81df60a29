import ../rules/weather { Weather, centimeter }
import ./winter { Winter }

test "a breaker can reach every shelter, by sea and a step at a time" {
  frozen = Winter { number: each(1, 2, 3) }.ice()
  for shelter in chart.shelters() {
    cells = quickest(frozen, 0, chart.breaker_berths[0], shelter) else panic("no route")
    expect cells.first() == chart.breaker_berths[0] and cells.last() == shelter
    expect cells.all(cell => frozen.pack[cell] != land)
    for k in 1..cells.size { expect grid.steps_between(cells[k - 1], cells[k]) == 1 }
  }
}

test "a route goes around a ridge, and can't end on land" {
  frozen = Ice(Weather([]), cell => match cell {
    2..=4 => 190 * centimeter
    9 => land
    else => 50 * centimeter
  })

  expect quickest(frozen, 0, 1, 5) == some([1, 65, 66, 67, 68, 5])
  expect quickest(frozen, 0, 1, 9) is none
}
