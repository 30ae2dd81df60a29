import shading { vec2 }

// Due south, which on the honeycomb is a zigzag between x = 5.0 and x = 5.5.
fn southward() -> List<Leg> {
  List.filled_by(10, k => Leg {
    from: 5 + k * 64,
    to: 69 + k * 64,
    depart: 100 + k * 10,
    arrive: 110 + k * 10,
  })
}

expect [F32(0), 100, 125, 200, 999].map(minutes => progress(southward(), minutes))
  == [0, 0, 2.5, 10, 10]

test "a track joins the ends of its passage, and runs straight through a zigzag" {
  legs = southward()
  expect (point(legs, 0) - grid.center(5)).length() < 0.001
  expect (point(legs, 10) - grid.center(645)).length() < 0.001
  for k in 3..=7 {
    expect (point(legs, F32(k)).x - 5.25).abs() < 0.03
    expect heading(legs, F32(k)).dot(vec2(0, 1)) > 0.99
  }
}
