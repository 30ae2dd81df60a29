import test_tabs { becomes_true, css, wait }
import ./helpers/gulf {
  first_best, first_best_in_words, open_gulf, open_paused, orders, play_to_the_end,
}

with test_tabs

test "the clock waits while the help is open" {
  set_time_limit(20m)
  tab = open_gulf(is_drawn: false)
  tab.click("How to play")
  expect tab.is_visible("Keep the towns' lamps burning for eight days")
  expect tab.is_visible("One freighter changes her cargo")
  expect tab.has_text(css("dialog"), "by the button that then shows at its name.")
  wait(3s)
  tab.click("Back to the ice")
  expect tab.is_visible("09:00")
}

test "left alone, the pilots finish the winter, its best stays, and the next one begins" {
  set_time_limit(60m)
  tab = open_gulf(is_drawn: false)
  tab.store(:local, "bests", first_best)
  tab.click("Fast forward")
  play_to_the_end(tab)
  expect tab.is_visible("Winter 1 is over")
  expect tab.texts(css(".reckoning"))[0].starts_with("All 288 crates got through, in")
  expect tab.is_visible("{first_best_in_words} A pilot gave a lane, so this one doesn't count.")
  expect becomes_true(16s, () => tab.is_visible("Day 1 of 8"))
  expect tab.is_visible("Winter 2") and tab.stored(:local, "bests") == first_best
  expect tab.attribute("Pilot for Sisu", "aria-pressed") == "true"
  expect tab.texts(css(".crates dd"))[0] == "0"
}

test "Escape at the reckoning begins the next winter, with every breaker waiting" {
  set_time_limit(60m)
  tab = open_paused(screen: :large)
  for key in ["a", "a", "f"] { tab.press(key) }
  play_to_the_end(tab)
  expect tab.is_visible("Winter 1 is over")
  tab.press("escape")
  expect tab.is_visible("Winter 2") and orders(tab) == ["Waiting", "Waiting", "Waiting"]
}
