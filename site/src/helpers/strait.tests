// A small sea for the tests of traffic, timetables and captains. Along the top row, cells 0 and 6
// are shelters, and all else is 70 cm of ice.
import ../rules/grid { Cell }
import ../rules/ice { Ice, land }
import ../rules/passage { Hull }
import ../rules/traffic { Traffic }
import ../rules/weather { Cold, Weather, centimeter }

// Two ways from one shelter to the other, which share no cell in between.
pub const straight: List<Cell> = [0, 1, 2, 3, 4, 5, 6]
pub const roundabout: List<Cell> = [0, 64, 129, 130, 131, 132, 133, 134, 70, 6]

// A vessel lies at cell 0 for each of the `hulls`. At 25 below, a channel gains 6 cm in an hour.
pub fn strait(
  hulls: [Hull] = [],
  cold: Cold = 25,
  open_water: [Cell] = [],
  islets: [Cell] = [],
) -> Traffic {
  shelters: List<Cell> = [0, 6]
  frozen = Ice(Weather(List.filled(48, cold)), cell => {
    if shelters.has(cell) or open_water.has(cell) { return 0 }
    if islets.has(cell) { land } else { 70 * centimeter }
  })

  var traffic = Traffic(frozen, shelters)
  for hull in hulls { _ = traffic.launch(hull, 0) }
  traffic
}
