// README.md's first convoy, step by step.
import shading { vec2 }
import test_tabs { BrowserTab, css, wait }
import ./helpers/gulf { advised, open_gulf, point_at }
import ./helpers/names { berth_of, calf_isle, pool_of, sisu }

with test_tabs

fn hours_at_calf_isle(tab: BrowserTab) -> Int {
  tab.texts(css(".hours"))[calf_isle].cut(' ').0.to_int() else panic("it shows no hours")
}

test "the first convoy goes as README.md says, whether the player pauses early or late" {
  set_time_limit(20m)
  tab = open_gulf(is_drawn: false)
  wait(each(1s, 22s))
  tab.press("p")
  point_at(tab, berth_of(sisu))
  tab.pointer_down()
  point_at(tab, pool_of(calf_isle))
  expect advised(tab).contains("Plover and Pipit would reach their ports.")
  tab.pointer_up()
  before = hours_at_calf_isle(tab)

  // These 15 seconds are five hours of the game, which burn as many of the town's.
  tab.press("p")
  wait(15s)
  expect hours_at_calf_isle(tab) == before - 5 + 72

  // The pointer then moves to bare ice, so that the advice gives the news.
  tab.click("Send Sisu to Outer Quay")
  point_at(tab, vec2(46, 29))
  var news = ""
  for _ in 0..100 {
    wait(200ms)
    news.add(advised(tab))
  }

  for name in ["Plover", "Pipit"] {
    expect news.contains("{name} landed 3 crates at Outer Quay.")
  }
}
