import test_tabs { BrowserTab, css, wait }
import ./gulf { open_gulf, point_at }
import ./play/chart

with test_tabs

// Where each breaker is going. The panel only says so in a large window.
fn orders(tab: BrowserTab) -> List<Text> {
  tab.resize(1360, 890)
  found = tab.texts(css(".choose small"))
  tab.resize(680, 445)
  wait(400ms)
  found
}

const first_orders: List<Text> = ["Waiting", "Waiting", "Birka at 11:06"]

test "a breaker that's pressed, dropped with Escape and let go gets no order" {
  set_time_limit(20m)
  tab = open_gulf(is_drawn: false)
  point_at(tab, grid.center(chart.breaker_berths[2]))
  tab.pointer_down()
  tab.press("escape")
  tab.pointer_up()
  expect orders(tab) == first_orders
}

test "a double click that begins the next winter gives no order" {
  set_time_limit(60m)
  tab = open_gulf(is_drawn: false)
  for key in ["a", "a", "f"] { tab.press(key) }
  wait(166s)
  tab.double_click("Begin the next winter")
  expect tab.is_visible("Day 1 of 8")
  expect orders(tab) == ["Waiting", "Waiting", "Waiting"]
}
