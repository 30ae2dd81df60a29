import shading { vec2 }
import test_tabs { BrowserTab, becomes_true, css, wait }
import ./helpers/gulf { advised, click_at, in_the_lane, open_gulf, open_paused, point_at }
import ./helpers/names { alnes, berth_of, calf_isle, holm, pool_of, sisu, tern, ymer }

with test_tabs

// Drags from Sisu to a port's pool on the large screen, and lets go.
fn drag_sisu_to(tab: BrowserTab, port: Int) {
  point_at(tab, berth_of(sisu), on: :large)
  tab.pointer_down()
  point_at(tab, pool_of(port), on: :large)
  tab.pointer_up()
}

// Steps through the freighters until this one answers.
fn words_of(tab: BrowserTab, name: Str) -> Text {
  for _ in 0..14 {
    tab.press("n")
    if advised(tab).starts_with(name) { return advised(tab) }
  }

  panic("{name} never answered")
}

test "the log tells the time, counts the crates and forecasts the channels" {
  set_time_limit(20m)
  tab = open_gulf(is_drawn: false)
  tab.resize(1360, 890)
  expect tab.texts(css(".clock span")) == ["Day 1 of 8", "09:00", "−13 °C"]
  expect tab.texts(css(".crates dt")) == ["delivered", "aboard", "on quays"]
  expect tab.texts(css(".crates dd")) == ["0", "56", "232"]
  expect tab.texts(css(".choose small")) == ["Waiting", "Waiting", "Birka at 11:06"]

  wait(3200ms)
  expect tab.texts(css(".hulls b")) == ["4 h 10", "9 h 10", "16 h 20"]

  // The first ship into Birka lands six crates, and takes on six more.
  expect becomes_true(9s, () => tab.texts(css(".crates dd")) == ["6", "56", "226"])
}

test "the clock can be paused and hurried" {
  set_time_limit(20m)
  tab = open_gulf(is_drawn: false)
  tab.click("Pause")
  wait(3s)
  expect tab.is_visible("09:00")
  tab.click("Fast forward")
  wait(3s)
  expect tab.is_visible("12:30")
}

test "while a lane is drawn, the clock waits and the captains say who will follow" {
  set_time_limit(20m)
  tab = open_gulf(is_drawn: false)
  expect advised(tab) == "Drag from the red icebreaker to a port, and see who follows."
  point_at(tab, berth_of(sisu))
  tab.pointer_down()
  point_at(tab, in_the_lane)
  wait(3s)
  expect tab.is_visible("09:00")
  expect advised(tab).ends_with(". No ship can use this lane yet.")
  point_at(tab, pool_of(calf_isle))
  expect advised(tab).contains("Plover and Pipit would reach their ports. Tern, Dunlin")
  tab.pointer_up()
  wait(3s)
  expect tab.is_visible("10:00")
}

test "a click on the ice sends the chosen breaker there, and it can be recalled" {
  set_time_limit(20m)
  tab = open_gulf(is_drawn: false)
  tab.click("Pause")
  tab.click("Ymer")
  click_at(tab, in_the_lane)
  expect tab.is_disabled("Recall Sisu")
  tab.click("Recall Ymer")
  expect tab.is_disabled("Recall Ymer")
}

test "a freighter under the pointer says what it's waiting for" {
  set_time_limit(20m)
  tab = open_gulf(is_drawn: false)
  point_at(tab, berth_of(tern))
  expect advised(tab).starts_with("Tern, light hull, 3 crates for")
}

test "the pilots step in if nobody plays, and an order relieves one" {
  set_time_limit(20m)
  tab = open_gulf(is_drawn: false)
  wait(23s)
  expect tab.attribute("Pilot for Sisu", "aria-pressed") == "false"
  wait(2s)
  expect tab.attribute("Pilot for Sisu", "aria-pressed") == "true"
  click_at(tab, vec2(46, 20))
  expect tab.attribute("Pilot for Sisu", "aria-pressed") == "false"
  expect tab.attribute("Pilot for Ymer", "aria-pressed") == "true"
}

test "a breaker that's sent into a convoy's channel is then said to be blocking it" {
  set_time_limit(20m)
  tab = open_paused()
  for button in ["Send Sisu to Calf Isle", "Ymer"] { tab.click(button) }
  click_at(tab, vec2(20, 19.9))
  tab.resize(1360, 890)
  expect tab.texts(css(".choose small"))[ymer].starts_with("Lane's end at")
  tab.click("Fast forward")
  wait(6s)
  expect tab.texts(css(".choose small")) == ["Waiting", "Blocking its channel", "Waiting"]
}

test "a lane to Holm tells who would reach port, and Calf Isle's landing then outlasts a recall" {
  set_time_limit(20m)
  tab = open_paused()
  point_at(tab, berth_of(sisu))
  tab.pointer_down()
  point_at(tab, pool_of(holm))
  expect advised(tab)
    == "Sisu would arrive at 15:18. Tern, Dunlin, Plover and Pipit would reach their ports. Eider, Fulmar, Skua and Gannet would go part way."
  tab.pointer_up()
  for _ in 0..2 {
    tab.hover("Send Sisu to Calf Isle")
    expect advised(tab).ends_with("and Pipit lands 3 at 13:02.")
    tab.hover("Send Sisu to Lysvik")
    expect advised(tab).ends_with("and no landing is planned.")
    tab.press("r")
  }
}

test "a lane to a dark town names it as relit, and changes no port's name until it's ordered" {
  set_time_limit(20m)
  tab = open_paused()
  tab.hover("Send Sisu to Isvik")
  for key in ["m", "f"] { tab.press(key) }
  wait(23200ms)
  tab.press("p")
  point_at(tab, berth_of(sisu))
  boards = tab.texts(css(".board"))
  for is_dropped in [true, false] {
    point_at(tab, berth_of(sisu))
    tab.pointer_down()
    point_at(tab, pool_of(alnes))
    expect advised(tab).ends_with(" Alnes would be relit.")
    if is_dropped { tab.press("escape") }
    tab.pointer_up()
    if is_dropped { expect tab.texts(css(".board")) == boards }
  }

  expect tab.is_visible("Alnes: Dark")
  tab.press("f")
  expect becomes_true(4s, () => not tab.is_visible("Alnes: Dark"))
}

test "a captain who has yet to sail says when she will, and when she'll arrive" {
  set_time_limit(20m)
  tab = open_paused(screen: :large)
  drag_sisu_to(tab, calf_isle)
  expect words_of(tab, "Plover")
    == "Plover, light hull, 3 crates for Calf Isle. Sails at 09:16, and will reach Calf Isle at 13:46."
}

test "once the pilots have stepped in, the advice says how to take over" {
  set_time_limit(20m)
  tab = open_paused(screen: :large)
  tab.press("p")
  wait(24600ms)
  expect tab.is_visible("17:10")
  expect advised(tab) == "The pilots are steering. Drag from any icebreaker to take it over."
}

test "half an hour before the end, one captain would sail in the last minute, and one too late" {
  set_time_limit(60m)
  tab = open_paused(screen: :large)
  for key in ["a", "a", "f"] { tab.press(key) }
  wait(164s)

  // The clock shows tens of minutes, so this creeps up on the first minute that reads 08:30.
  tab.press("f")
  tab.set_frame_rate(40)
  expect tab.texts(css(".clock span"))[..2] == ["Day 8 of 8", "08:20"]
  while not tab.is_visible("08:30") { wait(25ms) }
  tab.press("p")
  drag_sisu_to(tab, holm)
  expect words_of(tab, "Fulmar").ends_with("Sails for Holm at 09:00, but the winter ends first.")
  expect words_of(tab, "Gannet").ends_with("Would sail for Calf Isle, but the winter ends first.")
}
