test "a label stays on its place in the sea as the view zooms" {
  var window = Viewport { width: 1360.0, height: 890.0 }
  expect (window.point_under(440.0, 230.0) - vec2(20, 10)).length() < 0.001
  window.follow(Motion { x: 440.0, y: 230.0, scale: 2.0 })
  (x, y) = window.pixel_of(vec2(21, 12))
  expect (x - 480.0).abs() < 0.1 and (y - 310.0).abs() < 0.1
}

test "an upright window starts close in, with the anchorage and Calf Isle in view" {
  var window = Viewport {}
  window.resize(390.0, 800.0)
  camera = window.camera()
  expect camera.top_left.x < 5 and 29 < camera.top_left.x + camera.size.x < 40
}

test "a window that's made narrow and then wide again shows the whole gulf" {
  var window = Viewport {}
  window.resize(1020.0, 668.0)
  first = window.camera()
  window.resize(390.0, 800.0)
  window.resize(1020.0, 668.0)
  expect window.camera() == first
}

type Change = resize(width: u8, height: u8) | zoom_in | pan

test "a wide window shows what the player last chose to see, whatever shapes it had in between" (
  changes: List<Change>,
) {
  var window = Viewport {}, chosen = Zoom()
  for change in changes {
    before = window.camera()
    match change {
      :resize(width, height) => window.resize(300.0 + F64(width) * 5.0, 300.0 + F64(height) * 5.0)
      :zoom_in => window.follow(Motion { x: 100.0, y: 100.0, scale: 1.5 })
      :pan => window.follow(Motion { x: 100.0, y: 100.0, dy: 40.0 })
    }

    if change is not :resize(_, _) and window.camera() != before { chosen = window.zoom }
    if window.width >= window.height {
      expect window.camera()
        == Viewport { width: window.width, height: window.height, zoom: chosen }.camera()
    }
  }
}

test "a point that's in plain view, or in a view of the whole gulf, moves nothing" {
  var window = Viewport { width: 1360.0, height: 890.0 }
  whole = window.camera()
  window.bring_into_view(vec2(1, 1))
  expect window.camera() == whole

  window.follow(Motion { x: 680.0, y: 445.0, scale: 2.0 })
  close = window.camera()
  window.bring_into_view(vec2(36, 24))
  expect window.camera() == close
}
