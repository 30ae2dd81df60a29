// Zooming the page's view, by a pinch, by the wheel or by the window's shape.
import shading { Vec2, vec2 }
import test_tabs { BoundingBox, BrowserTab, css, wait }
import ./helpers/gulf {
  first_orders, marked, open_paused, open_phone, orders, pixel_of, restore_the_view, tap_pixel,
}
import ./helpers/names { berth_of, sisu }

with test_tabs

// How wide a cell is drawn, in pixels.
fn scale(tab: BrowserTab) -> F64 {
  wait(400ms)
  style = tab.attribute(css(".labels"), "style") else ""
  style.cut(':').1?.cut('p').0.trim().to_float() else panic("no size in {style}")
}

// A place to put a finger: what's there, and its pixel in the window.
data Spot { target: Text, x: F64, y: F64 }

fn on_a_button(tab: BrowserTab, target: Str) -> Spot {
  box = tab.bounding_box(target)
  Spot { target, x: box.x + box.width / 2.0, y: box.y + box.height / 2.0 }
}

fn on_the_chart(point: Vec2) -> Spot {
  (x, y) = pixel_of(point, on: :phone)
  Spot { target: css("canvas"), x, y }
}

// Puts a finger on each spot in turn, draws them closer by so many pixels, and lifts them.
fn pinch(tab: BrowserTab, spots: [Spot; 2], pixels: F64, lifting: [Int; 2] = [1, 2]) {
  for k, spot in spots {
    box = tab.bounding_box(spot.target)
    tab.finger_down(spot.target, spot.x - box.x, spot.y - box.y, finger: k + 1)
  }

  for k, spot in spots {
    (dx, dy) = (spots[1 - k].x - spot.x, spots[1 - k].y - spot.y)
    part = pixels / 2.0 / (dx * dx + dy * dy).sqrt()
    tab.finger_move(css("canvas"), spot.x + dx * part, spot.y + dy * part, finger: k + 1)
  }

  for finger in lifting { tab.finger_up(finger: finger) }
}

test "the page shows the whole gulf again after its window has been narrow" {
  set_time_limit(20m)
  tab = open_paused()
  var boards = List<List<BoundingBox>>()
  for (width, height) in [(1020, 668), (390, 800), (1020, 668)] {
    tab.resize(width, height)
    wait(400ms)
    boards.push(tab.bounding_boxes(css(".board")))
    expect tab.is_disabled("Zoom out") == (width > height)
  }

  expect boards[2] == boards[0]
}

test "the wheel zooms over a name or its hours just as over the ice" {
  set_time_limit(20m)
  tab = open_paused()
  at_first = scale(tab)
  scales = [css("canvas"), "Send Sisu to Dalvik", "Dalvik: 36 h"].map(target => {
    tab.press("0")
    tab.scroll_by(target, 0.0, -200.0)
    scale(tab)
  })

  expect scales[0] > at_first and scales == List.filled(3, scales[0])
}

test "a pinch with one finger on Calf Isle's name and one on Sisu zooms out, and sends nobody" {
  set_time_limit(20m)
  tab = open_phone()
  at_first = scale(tab)
  (name, hull) = (on_a_button(tab, "Send Sisu to Calf Isle"), on_the_chart(berth_of(sisu)))
  for spots in [[name, hull], [hull, name]] {
    pinch(tab, spots, 60.0)
    expect scale(tab) < at_first and orders(tab) == first_orders
    restore_the_view(tab)
  }
}

test "wherever its fingers land, a pinch zooms by as much as they move, and does nothing else" {
  set_time_limit(40m)
  tab = open_phone()
  at_first = scale(tab)
  (mark, hours) = ("Put Calf Isle first", "Calf Isle: 32 h")
  others = [
    on_the_chart(berth_of(sisu)),
    on_the_chart(vec2(16, 17)),
    on_a_button(tab, "Send Sisu to Alnes"),
  ]
  for button in ["Send Sisu to Calf Isle", hours, mark, "Recall Tarmo", "Zoom in"] {
    for other in others {
      // The mark's button goes as soon as a finger is on the chart, so it has to be touched first.
      for is_first in [true, button == mark] {
        for pixels in [0.0, 40.0] {
          if button == mark { tab.tap(hours) }
          spot = on_a_button(tab, button)
          spots = if is_first { [spot, other] } else { [other, spot] }
          pinch(
            tab,
            spots,
            pixels,
            lifting: if is_first == (pixels > 0.0) { [1, 2] } else { [2, 1] },
          )
          apart = ((spot.x - other.x).powi(2) + (spot.y - other.y).powi(2)).sqrt()
          expect (scale(tab) / at_first - (apart - pixels) / apart).abs() < 0.01
          expect orders(tab) == first_orders and marked(tab) == []
          if pixels > 0.0 { restore_the_view(tab) }
        }
      }
    }
  }

  // No finger is still counted as down, even one that was lifted under the help.
  tab.finger_down("Send Sisu to Alnes", 5.0, 5.0)
  tab.press("?")
  tab.finger_up()
  for key in ["escape", "escape"] { tab.press(key) }
  tap_pixel(tab, 230.0, 350.0)
  expect orders(tab)[sisu] == "Lane's end at 10:23"
}
