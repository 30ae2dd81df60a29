import test_tabs
import ./gulf { open_gulf }

with test_tabs

test "the key for a recall leaves a pilot in charge if there's nothing to recall" {
  set_time_limit(20m)
  tab = open_gulf(is_drawn: false)
  for key in ["a", "r"] { tab.press(key) }
  expect tab.attribute("Pilot for Sisu", "aria-pressed") == "true"
}

test "the keys that move the view still work after a button has been pressed" {
  set_time_limit(20m)
  tab = open_gulf(is_drawn: false)
  tab.click("Zoom in")
  tab.press("0")
  expect tab.is_disabled("Zoom out")
}
