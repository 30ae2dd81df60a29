import test_tabs { BrowserTab, css, wait }
import ./helpers/gulf { advised, first_best, first_best_in_words, open_paused, play_to_the_end }
import ./helpers/names { birka }

with test_tabs

fn winter_after_a_reload(tab: BrowserTab) -> Text {
  tab.reload()
  tab.set_gpu_drawing(false)
  tab.press("p")
  wait(400ms)
  tab.texts(css(".winter")).join("")
}

test "the page opens at the first winter with no best, or at winter 1 if they can't be read" {
  set_time_limit(20m)
  tab = open_paused()
  score = `{"dark":60,"crates":12,"finish":11520}`
  for (entries, winter) in [
    ("[1,{score}],[2,{score}],[4,{score}]", 3),
    ("[2,{score}]", 1),
    ("[1,{score.replace("60", "-60")}]", 1),
    ("[1,{score}],[-1,{score}]", 1),
    ("[1,", 1),
  ] {
    tab.store(:local, "bests", "\{\"by_winter\":[{entries}]}")
    expect winter_after_a_reload(tab) == "Winter {winter}"
    expect tab.is_enabled("Recall Tarmo") == (winter == 1)
  }

  tab.press("p")
  wait(3200ms)
  expect tab.is_visible("10:00")
}

// What the names and the panels say, and which buttons are down.
fn state_of_play(tab: BrowserTab) -> List<Text> {
  tab.texts(css(".labels, .log, .bridge")) + tab.texts(css("[aria-pressed=true]"))
}

test "a winter with no lanes is 1,680 hours dark, which is kept, and the page then opens at the next" {
  set_time_limit(60m)
  tab = open_paused()
  at_first = state_of_play(tab)
  tab.hover("Send Sisu to Isvik")
  for key in ["m", "f"] { tab.press(key) }

  // Danger and darkness each have a sign, and the news tells of the darkness.
  wait(10600ms)
  expect tab.is_visible("Alnes: 12 h, in danger") and tab.count(css(".hours svg")) == 1
  expect tab.texts(css(".hours"))[birka] == "88 h"
  wait(10400ms)
  expect tab.texts(css(".hours:has(svg)")) == ["Dark", "8 h", "12 h"]
  expect advised(tab).starts_with("Isvik") and advised(tab).ends_with(" Alnes went dark at 09:00.")
  tab.press("escape")
  expect advised(tab) == "Alnes went dark at 09:00."

  // A best that another tab saves meanwhile mustn't be lost.
  other = `[5,{"dark":61,"crates":288,"finish":7000}]`
  tab.store(:local, "bests", "\{\"by_winter\":[{other}]}", is_heard: false)
  play_to_the_end(tab)
  expect tab.is_visible(
    "12 of the 288 crates got through. The towns were dark for 1,680 hours in all."
  )
  cells = tab.texts(css("dialog td"))
  expect cells.size == 24 and cells[..4] == ["Alnes", "168 h 00", "Birka", "92 h 00"]
  expect cells[22..] == ["Lysvik", "124 h 00"]
  expect tab.is_visible(first_best_in_words)
  expect tab.stored(:local, "bests") == first_best.replace("[[", "[{other},[")

  tab.click("Play this winter again")
  tab.press("p")
  tab.hover("Sisu")
  expect state_of_play(tab) == at_first

  expect winter_after_a_reload(tab) == "Winter 2"
  expect tab.texts(css(".hours")).sorted() == List.filled_by(12, k => "{22 + 4 * k} h")

  // A pilot who kept the wheel would give a lane in the first minutes.
  for key in ["a", "?"] { tab.press(key) }
  expect tab.texts(css("dialog td")) == [
    "Start winter 1", "1,680 h 00", "12", "192 h 00", "Start winter 5", "1 h 01", "288", "116 h 40",
  ]
  tab.click("Start winter 1")
  tab.hover("Sisu")
  expect state_of_play(tab) == at_first
}
