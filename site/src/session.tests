import test_tabs { BrowserTab, css, wait }
import ./gulf { open_paused, play_to_the_end }

with test_tabs

fn winter_after_a_reload(tab: BrowserTab) -> Text {
  tab.reload()
  tab.set_gpu_drawing(false)
  tab.press("p")
  wait(400ms)
  tab.texts(css(".winter")).join("")
}

test "the page opens at the first winter with no best, or at winter 1 if they can't be read" {
  set_time_limit(20m)
  tab = open_paused()
  score = `{"dark":60,"crates":12,"finish":11520}`
  for (entries, winter) in [
    ("[1,{score}],[2,{score}],[4,{score}]", 3),
    ("[2,{score}]", 1),
    ("[1,{score.replace("60", "-60")}]", 1),
    ("[1,{score}],[-1,{score}]", 1),
    ("[1,", 1),
  ] {
    tab.store(:local, "bests", "\{\"by_winter\":[{entries}]}")
    expect winter_after_a_reload(tab) == "Winter {winter}"
    expect tab.is_enabled("Recall Tarmo") == (winter == 1)
  }

  tab.press("p")
  wait(3200ms)
  expect tab.is_visible("10:00")
}

const first_best = `{"by_winter":[[1,{"dark":100800,"crates":12,"finish":11520}]]}`
const first_best_in_words = "This winter's best is 1,680 hours dark, with 12 crates in 192 hours."

fn all_that_shows(tab: BrowserTab) -> List<Text> {
  tab.texts(css(".labels, .log, .bridge")) + tab.texts(css("[aria-pressed=true]"))
}

test "a winter with no lanes is 1,680 hours dark, which is kept, and the page then opens at the next" {
  set_time_limit(60m)
  tab = open_paused()
  at_first = all_that_shows(tab)
  tab.hover("Send Sisu to Isvik")
  for key in ["m", "f"] { tab.press(key) }
  play_to_the_end(tab)
  expect tab.is_visible(
    "12 of the 288 crates got through. The towns were dark for 1,680 hours in all."
  )
  cells = tab.texts(css("dialog td"))
  expect cells.size == 24 and cells[..4] == ["Alnes", "168 h 00", "Birka", "92 h 00"]
  expect cells[22..] == ["Lysvik", "124 h 00"]
  expect tab.is_visible(first_best_in_words) and tab.stored(:local, "bests") == first_best

  expect winter_after_a_reload(tab) == "Winter 2"
  expect tab.texts(css(".hours")).sorted() == List.filled_by(12, k => "{22 + 4 * k} h")
  for key in ["a", "?"] { tab.press(key) }
  expect tab.texts(css("dialog td")) == ["Start winter 1", "1,680 h 00", "12", "192 h 00"]
  tab.click("Start winter 1")
  tab.hover("Sisu")
  expect all_that_shows(tab) == at_first
}

test "the pilots do better than the best, which stays as it was" {
  set_time_limit(60m)
  tab = open_paused()
  tab.store(:local, "bests", first_best)
  for key in ["1", "a", "2", "a", "3", "a", "f"] { tab.press(key) }
  play_to_the_end(tab)
  expect tab.texts(css(".reckoning"))[0].starts_with("All 288 crates got through")
  expect tab.is_visible("{first_best_in_words} A pilot gave a lane, so this one doesn't count.")
  expect tab.stored(:local, "bests") == first_best

  // They'd give a lane in the first minute if they still had their wheels.
  tab.click("Play this winter again")
  wait(2s)
  expect tab.is_visible("Winter 1") and tab.count(css(".breaker [aria-pressed=true]")) == 1
}

test "a better best that another tab has saved meanwhile isn't replaced" {
  set_time_limit(60m)
  tab = open_paused()
  better = first_best.replace("100800", "100799")
  tab.store(:local, "bests", better, is_heard: false)
  for key in ["a", "a", "f"] { tab.press(key) }
  play_to_the_end(tab)
  expect tab.stored(:local, "bests") == better
}

test "if the browser won't save a best, the reckoning says so, and the game goes on" {
  set_time_limit(60m)
  tab = open_paused()
  tab.set_storage_full(true)
  for key in ["a", "a", "f"] { tab.press(key) }
  play_to_the_end(tab)
  expect tab.texts(css(".best"))[0].ends_with("This browser wouldn't save it.")
  tab.click("Begin the next winter")
  expect tab.is_visible("Winter 2") and winter_after_a_reload(tab) == "Winter 1"
}
