import ./weather { hour }

// At 25 below, a channel gains 6 cm in an hour.
fn level_ice() -> Ice { Ice(Weather(List.filled(48, 25)), _ => 70 * centimeter) }

test "a cut opens a cell, which thickens hour by hour until it matches the pack" {
  var ice = level_ice()
  ice.add_cut(5, hour)
  expect [0, 1, 2, 3, 12, 13, 40].map(h => ice.thickness(5, h * hour) / centimeter)
    == [70, 0, 6, 12, 66, 70, 70]
  expect ice.thickness(6, hour) == 70 * centimeter
}

test "the latest cut counts, in whatever order they were promised" {
  var ice = level_ice()
  for h in [9, 1, 5] { ice.add_cut(5, h * hour) }
  expect [4, 6, 9].map(h => ice.thickness(5, h * hour) / centimeter) == [18, 6, 0]
}

test "a cell is within a limit from its cut until the very minute that it passes it" {
  var ice = level_ice()
  ice.add_cut(5, 60)
  expect ice.stays_within(12 * centimeter, 5, 60, 180)
  expect not ice.stays_within(12 * centimeter, 5, 59, 180)
  expect not ice.stays_within(12 * centimeter, 5, 60, 181)
}
