import shading { vec2 }
import test_tabs { css, wait }
import ./gulf { advised, open_gulf, open_paused, point_at }
import ./play/chart
import ./rules/grid

with test_tabs

test "each freighter flies the letter of her port, just astern of her" {
  set_time_limit(20m)
  tab = open_gulf(is_drawn: false)
  expect tab.texts(css(".flag.hull-light")) == ["H", "H", "C", "C", "E", "E"]
  flag = tab.bounding_boxes(css(".flag"))[0]
  stern = (grid.center(chart.anchorages[0]) + vec2(2 - 1.35, 1.5)).to_f64() * 10.0
  expect flag.x < stern.x < flag.x + flag.width and flag.y < stern.y < flag.y + flag.height
  expect tab.texts(css(".awaited")) == ["Alnes", "Calf Isle", "Grimsa", "Holm", "Lysvik"]
}

test "a port's name sends the chosen breaker there, and then lists the ships that came" {
  set_time_limit(20m)
  tab = open_gulf(is_drawn: false)
  expect tab.count(css(".board")) == 13
  tab.click("Send Sisu to Calf Isle")
  wait(20s)

  // Two light ships are stopping on their way to Holm, and two have unloaded and turned for home.
  expect tab.texts(css(".board:nth-of-type(3) .hull-light.waiting")) == ["H", "H", "O", "O"]
}

const birka_at_first =
  "Birka's stores run out at 13:00 on day 2. 16 crates are to come, and Narwhal lands 6 at 11:51."

test "each town's name shows its hours, and says more to the pointer or to Tab" {
  set_time_limit(20m)
  tab = open_paused()
  expect tab.texts(css(".hours")) == List.filled_by(12, port => "{24 + 4 * port} h")
  expect tab.count(css(".hours.lit")) == 12 and tab.count(css(".hours svg")) == 0

  hint = advised(tab)
  tab.hover("Send Sisu to Birka")
  expect advised(tab) == birka_at_first
  point_at(tab, vec2(35, 24))
  expect advised(tab) == hint

  tab.focus("Send Sisu to Alnes")
  tab.press("tab")
  expect advised(tab) == birka_at_first
  tab.press("tab")
  expect advised(tab).starts_with("Calf Isle's stores run out at 17:00 on day 2.")
  tab.focus("Sisu")
  expect advised(tab) == hint
}

test "danger and darkness each have a sign, and the news tells of the darkness" {
  set_time_limit(20m)
  tab = open_paused()
  for key in ["a", "a", "f"] { tab.press(key) }
  wait(10600ms)
  expect tab.is_visible("Alnes: 12 h, in danger") and tab.count(css(".hours svg")) == 1
  expect tab.texts(css(".hours"))[1] == "88 h"
  wait(10400ms)
  expect tab.texts(css(".hours:has(svg)")) == ["Dark", "8 h", "12 h"]
  expect advised(tab) == "Alnes went dark at 09:00."
}
