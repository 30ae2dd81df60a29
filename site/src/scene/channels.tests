import shading { vec2 }
import ../play/winter
import ../rules/weather { bitterest, day }

test "a seam from the first hour stays plain through even the coldest winter" {
  weather = Weather(List.filled(winter.days * 24, bitterest))
  stroke = strokes_along([Leg { from: 0, to: 1, depart: 0, arrive: 10 }], weather)[0]
  for days in 1..=winter.days {
    minutes = F32(days * day)
    seam = stroke.trace(vec2(0.25, 0), minutes, frost_by(weather, minutes)) else panic("no trace")
    expect seam.g == 0 and seam.b > 0.75
  }
}
