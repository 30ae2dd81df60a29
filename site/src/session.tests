import test_tabs { BrowserTab, css, wait }
import ./gulf { open_paused }

with test_tabs

fn winter_after_a_reload(tab: BrowserTab) -> Text {
  tab.reload()
  tab.set_gpu_drawing(false)
  tab.texts(css(".winter")).join("")
}

test "the page opens at the first winter with no best, or at winter 1 if they can't be read" {
  set_time_limit(20m)
  tab = open_paused()
  score = `{"dark":60,"crates":12,"finish":11520}`
  for (entries, winter) in [
    ("[1,{score}],[2,{score}],[4,{score}]", 3),
    ("[2,{score}]", 1),
    ("[1,{score.replace("60", "-60")}]", 1),
    ("[1,{score}],[-1,{score}]", 1),
    ("[1,", 1),
  ] {
    tab.store(:local, "bests", "\{\"by_winter\":[{entries}]}")
    expect winter_after_a_reload(tab) == "Winter {winter}"
    expect tab.is_enabled("Recall Tarmo") == (winter == 1)
  }

  wait(3200ms)
  expect tab.is_visible("10:00")
}
