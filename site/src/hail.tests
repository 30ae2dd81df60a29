import test_tabs { css, wait }
import ./gulf { advised, first_orders, open_phone, orders, tap_at }

with test_tabs

test "on a phone, the news of a dark town follows Tern's words, and a lane ends her hail" {
  set_time_limit(20m)
  tab = open_phone(390, 800)
  tap_at(tab, 65.0, 311.0)

  // The pilots would otherwise step in, and keep Alnes lit.
  for button in ["Pilot for Sisu", "Pilot for Sisu", "Fast forward"] { tab.tap(button) }
  wait(20800ms)
  tab.tap("Pause")
  expect tab.texts(css(".clock span"))[..2] == ["Day 2 of 8", "09:10"]
  expect advised(tab).starts_with("Tern, light hull")
  expect advised(tab).ends_with(". Alnes went dark at 09:00.")
  tab.tap("Send Sisu to Calf Isle")
  expect advised(tab).starts_with("Alnes went dark at 09:00.")
}

test "after Tern is tapped, a tap on the ice only ends her hail, and a second sends Sisu" {
  set_time_limit(20m)
  tab = open_phone(390, 800)
  hint = advised(tab)
  tap_at(tab, 65.0, 311.0)
  expect advised(tab).starts_with("Tern, light hull")
  tap_at(tab, 230.0, 350.0)
  expect advised(tab) == hint and orders(tab) == first_orders
  tap_at(tab, 230.0, 350.0)
  expect orders(tab)[0] == "Lane's end at 10:23"
}
