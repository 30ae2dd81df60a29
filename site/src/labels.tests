import shading { vec2 }
import test_tabs { css, wait }
import ./gulf { open_gulf }
import ./play/chart
import ./rules/grid

with test_tabs

test "each freighter flies the letter of her port, just astern of her" {
  set_time_limit(20m)
  tab = open_gulf(is_drawn: false)
  expect tab.texts(css(".flag.hull-light")) == ["H", "H", "C", "C", "E", "E"]
  flag = tab.bounding_boxes(css(".flag"))[0]
  stern = (grid.center(chart.anchorages[0]) + vec2(2 - 1.35, 1.5)).to_f64() * 10.0
  expect flag.x < stern.x < flag.x + flag.width and flag.y < stern.y < flag.y + flag.height
  expect tab.texts(css(".awaited")) == ["Alnes", "Calf Isle", "Grimsa", "Holm", "Lysvik"]
}

test "a port's name sends the chosen breaker there, and then lists the ships that came" {
  set_time_limit(20m)
  tab = open_gulf(is_drawn: false)
  expect tab.count(css(".board")) == 13
  tab.click("Send Sisu to Calf Isle")
  wait(20s)

  // Two light ships are stopping on their way to Holm, and two have unloaded and turned for home.
  expect tab.texts(css(".board:nth-of-type(3) .hull-light.waiting")) == ["H", "H", "O", "O"]
}
