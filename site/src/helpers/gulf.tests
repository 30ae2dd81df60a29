// Helpers for the tests that open the page.
import shading { Vec2, vec2 }
import test_tabs { BoundingBox, BrowserTab, TestColor, css, open_blank_tab, wait }
import ../viewport { Viewport }
import ./names { berth_of, sisu }

// Opening the page and letting time pass.

pub table Screen    | width: Int | height: Int {
  small             | 680        | 445
  large             | 1360       | 890
  phone             | 390        | 800
  phone_on_its_side | 844        | 390
}

pub fn open_gulf(
  screen: Screen = :small,
  is_drawn: Bool = true,
  is_paused: Bool = false,
  has_touch: Bool = false,
) -> BrowserTab {
  tab = open_blank_tab()
  tab.add_gpu()
  if has_touch { tab.add_touch_screen() }
  tab.resize(screen.width, screen.height)
  tab.visit("/")
  tab.set_gpu_drawing(is_drawn)
  if is_paused {
    if has_touch { tab.tap("Pause") } else { tab.press("p") }
  }

  wait(50ms)
  tab.set_frame_rate(5)
  tab
}

// A fresh page, with the clock stopped before its first minute.
pub fn open_paused(screen: Screen = :small, has_touch: Bool = false) -> BrowserTab {
  open_gulf(screen: screen, is_drawn: false, is_paused: true, has_touch: has_touch)
}

pub fn open_phone() -> BrowserTab { open_paused(screen: :phone, has_touch: true) }

// A phone that's turned on its side and back shows what it did at first.
pub fn restore_the_view(tab: BrowserTab) {
  for (width, height) in [(800, 390), (390, 800)] {
    tab.resize(width, height)
    wait(400ms)
  }
}

// The GPU is drawn in software, so this draws only the last frames.
pub fn let_pass(tab: BrowserTab, time: Duration) {
  tab.set_gpu_drawing(false)
  wait(time - 400ms)
  tab.set_gpu_drawing(true)
  wait(400ms)
}

// The clock has to be on fast forward.
pub fn play_to_the_end(tab: BrowserTab) {
  tab.set_frame_rate(4)
  for _ in 0..100 {
    if tab.count(css(".reckoning")) == 0 { wait(2s) }
  }
}

// Pointing at the sea.

// The pixel that shows a point of the sea as the page opens. The small and the large screen just
// fit the chart, so theirs is worked out by hand, which also checks the page's own sums.
pub fn pixel_of(point: Vec2, on: Screen = :small) -> (F64, F64) {
  if on is :small | :large {
    cell = F64(on.width) / 68.0
    return (F64(point.x + 2) * cell, F64(point.y + 1.5) * cell)
  }

  var window = Viewport {}
  window.resize(F64(on.width), F64(on.height))
  window.pixel_of(point)
}

// A point of the ice that's due east of Sisu.
pub const in_the_lane = berth_of(sisu) + vec2(7, 0)

pub fn point_at(tab: BrowserTab, point: Vec2, on: Screen = :small) {
  (x, y) = pixel_of(point, on: on)
  tab.point_at(css("canvas"), x, y)
}

pub fn click_at(tab: BrowserTab, point: Vec2) {
  point_at(tab, point)
  tab.pointer_down()
  tab.pointer_up()
}

pub fn tap_at(tab: BrowserTab, point: Vec2, on: Screen = :small) {
  (x, y) = pixel_of(point, on: on)
  tap_pixel(tab, x, y)
}

pub fn tap_pixel(tab: BrowserTab, x: F64, y: F64) {
  tab.finger_down(css("canvas"), x, y)
  tab.finger_up()
  wait(600ms)
}

// Reading the page.

pub fn color_at(tab: BrowserTab, point: Vec2) -> TestColor {
  (x, y) = pixel_of(point)
  tab.color_at(css("canvas"), x, y)
}

// Where each breaker is going.
pub fn orders(tab: BrowserTab) -> List<Text> {
  wait(400ms)
  tab.texts(css(".choose small"))
}

pub const first_orders: List<Text> = ["Waiting", "Waiting", "Birka at 11:06"]

pub fn advised(tab: BrowserTab) -> Text { tab.texts(css(".advice")).join("") }

// The name of the port that's first, with its mark.
pub fn marked(tab: BrowserTab) -> List<Text> { tab.texts(css(".name:has(.first)")) }

pub fn is_in_plain_view(tab: BrowserTab, box: BoundingBox) -> Bool {
  window = tab.bounding_box(css("canvas"))
  covers = tab.bounding_boxes(css(".panel, .bridge footer, .advice, .zoomable-buttons"))
  0.0 <= box.x <= window.width - box.width
    and 0.0 <= box.y <= window.height - box.height
    and not covers.any(cover => cover.overlaps(box))
}

// What's saved after winter 1 is played with no lanes.
pub const first_best = `{"by_winter":[[1,{"dark":100800,"crates":12,"finish":11520}]]}`

pub const first_best_in_words =
  "This winter's best is 1,680 hours dark, with 12 crates in 192 hours."
