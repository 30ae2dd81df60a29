import shading { Camera2d }

test "snow fills the window in mild weather, and stops in a hard frost" {
  noon = Sky(Camera2d { top_left: vec2(10, 10), size: vec2(20, 10) }, 0.05, 500, 0)
  flakes = snowfall(Weather([10]), 0, noon)
  expect flakes.size == most_flakes
  expect flakes.all(flake => 10 <= flake.at.x <= 30 and 10 <= flake.at.y <= 20)
  expect snowfall(Weather([30]), 0, noon).is_empty()
}
