// Helpers for the tests that open the page.
import shading { Vec2, vec2 }
import test_tabs { BoundingBox, BrowserTab, TestColor, css, open_blank_tab, wait }
import ./play/chart
import ./rules/grid
import ./viewport { Viewport }

// In a window of this size, a cell is ten pixels across.
pub fn open_gulf(is_drawn: Bool = true, is_paused: Bool = false) -> BrowserTab {
  tab = open_blank_tab()
  tab.add_gpu()
  tab.resize(680, 445)
  tab.visit("/")
  tab.set_gpu_drawing(is_drawn)
  if is_paused { tab.press("p") }
  wait(50ms)
  tab.set_frame_rate(5)
  tab
}

// A fresh page, with the clock stopped before its first minute.
pub fn open_paused() -> BrowserTab { open_gulf(is_drawn: false, is_paused: true) }

// The same, in a window that's twice as large.
pub fn open_large() -> BrowserTab {
  tab = open_paused()
  tab.resize(1360, 890)
  wait(400ms)
  tab
}

pub fn open_phone(width: Int, height: Int) -> BrowserTab {
  tab = open_blank_tab()
  tab.add_gpu()
  tab.add_touch_screen()
  tab.resize(width, height)
  tab.visit("/")
  tab.set_gpu_drawing(false)
  tab.tap("Pause")
  tab.set_frame_rate(5)
  wait(400ms)
  tab
}

// The GPU is drawn in software, so this draws only the last frames.
pub fn let_pass(tab: BrowserTab, time: Duration) {
  tab.set_gpu_drawing(false)
  wait(time - 400ms)
  tab.set_gpu_drawing(true)
  wait(400ms)
}

// The clock has to be on fast forward.
pub fn play_to_the_end(tab: BrowserTab) {
  tab.set_frame_rate(4)
  for _ in 0..100 {
    if tab.count(css(".reckoning")) == 0 { wait(2s) }
  }
}

// What's saved after winter 1 is played with no lanes.
pub const first_best = `{"by_winter":[[1,{"dark":100800,"crates":12,"finish":11520}]]}`

pub const first_best_in_words =
  "This winter's best is 1,680 hours dark, with 12 crates in 192 hours."

pub fn color_at(tab: BrowserTab, at: Vec2) -> TestColor {
  tab.color_at(css("canvas"), F64(at.x + 2) * 10.0, F64(at.y + 1.5) * 10.0)
}

pub fn point_at(tab: BrowserTab, at: Vec2) {
  tab.point_at(css("canvas"), F64(at.x + 2) * 10.0, F64(at.y + 1.5) * 10.0)
}

pub fn click_at(tab: BrowserTab, at: Vec2) {
  point_at(tab, at)
  tab.pointer_down()
  tab.pointer_up()
}

// The pixel that shows a point of the sea, as the page opens in a window of 390 by 800.
pub fn on_a_phone(point: Vec2) -> (F64, F64) {
  var phone = Viewport {}
  phone.resize(390.0, 800.0)
  phone.pixel_of(point)
}

// A phone that's turned on its side and back shows what it did at first.
pub fn restore_the_view(tab: BrowserTab) {
  for (width, height) in [(800, 390), (390, 800)] {
    tab.resize(width, height)
    wait(400ms)
  }
}

// This takes pixels, and not a point of the sea.
pub fn tap_at(tab: BrowserTab, x: F64, y: F64) {
  tab.finger_down(css("canvas"), x, y)
  tab.finger_up()
  wait(600ms)
}

// Where each breaker is going.
pub fn orders(tab: BrowserTab) -> List<Text> {
  wait(400ms)
  tab.texts(css(".choose small"))
}

pub const first_orders: List<Text> = ["Waiting", "Waiting", "Birka at 11:06"]

pub fn advised(tab: BrowserTab) -> Text { tab.texts(css(".advice")).join("") }

pub fn is_in_plain_view(tab: BrowserTab, box: BoundingBox) -> Bool {
  window = tab.bounding_box(css("canvas"))
  covers = tab.bounding_boxes(css(".panel, .bridge footer, .advice, .zoomable-buttons"))
  0.0 <= box.x <= window.width - box.width
    and 0.0 <= box.y <= window.height - box.height
    and not covers.any(cover => cover.overlaps(box))
}

pub const sisu = grid.center(chart.breaker_berths[0])

pub const in_the_lane = sisu + vec2(7, 0)
