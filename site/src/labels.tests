import shading { vec2 }
import test_tabs { css, wait }
import ./helpers/gulf {
  Screen, advised, is_in_plain_view, marked, open_gulf, open_paused, open_phone, orders, pixel_of,
  point_at,
}
import ./helpers/names { berth_of, sisu, tern, walrus }
import ./play/fleet { breaker_count }

with test_tabs

test "each freighter flies the letter of her port, just astern of her" {
  set_time_limit(20m)
  tab = open_gulf(is_drawn: false)
  expect tab.texts(css(".flag.hull-light")) == ["H", "H", "C", "C", "E", "E"]
  flag = tab.bounding_boxes(css(".flag"))[0]
  (x, y) = pixel_of(berth_of(tern) - vec2(1.35, 0))
  expect flag.x < x < flag.x + flag.width and flag.y < y < flag.y + flag.height
  expect tab.texts(css(".awaited")) == ["Alnes", "Calf Isle", "Grimsa", "Holm", "Lysvik"]
}

test "a port's name sends the chosen breaker there, and then lists the ships that came" {
  set_time_limit(20m)
  tab = open_gulf(is_drawn: false)
  expect tab.count(css(".board")) == 13
  tab.click("Send Sisu to Calf Isle")
  wait(20s)

  // Two light ships are stopping on their way to Holm, and two have unloaded and turned for home.
  expect tab.texts(css(".board:nth-of-type(3) .hull-light.waiting")) == ["H", "H", "O", "O"]
}

test "the Outer Quay's name sends a breaker out to open water, and can't be put first" {
  set_time_limit(20m)
  tab = open_paused(screen: :large)
  tab.click("Send Sisu to Calf Isle")
  expect tab.count(css(".mark")) == 1
  tab.click("Send Sisu to Outer Quay")
  expect orders(tab)[sisu] == "Open water at 13:29"
  expect advised(tab) == "The Outer Quay needs no stores." and tab.count(css(".mark")) == 0
  tab.press("m")
  expect marked(tab) == []
}

const birka_at_first =
  "Birka's stores run out at 13:00 on day 2. 16 crates are to come, and Narwhal lands 6 at 11:51."

test "each town's name shows its hours, and says more to the pointer or to Tab" {
  set_time_limit(20m)
  tab = open_paused()
  expect tab.texts(css(".hours")) == List.filled_by(12, port => "{24 + 4 * port} h")
  expect tab.count(css(".hours.lit")) == 12 and tab.count(css(".hours svg")) == 0

  hint = advised(tab)
  tab.hover("Send Sisu to Birka")
  expect advised(tab) == birka_at_first
  point_at(tab, vec2(35, 24))
  expect advised(tab) == hint

  tab.focus("Send Sisu to Alnes")
  tab.press("tab")
  expect advised(tab) == birka_at_first
  tab.press("tab")
  expect advised(tab).starts_with("Calf Isle's stores run out at 17:00 on day 2.")
  tab.focus("Sisu")
  expect advised(tab) == hint
}

test "the mark moves from Kvalnes to Isvik, sends nobody, and decides Narwhal's next cargo" {
  set_time_limit(20m)
  tab = open_paused()
  var flags = tab.texts(css(".flag"))
  for name in ["Kvalnes", "Isvik"] {
    tab.hover("Send Sisu to {name}")
    tab.click("Put {name} first")
    expect marked(tab) == ["1st {name}"] and advised(tab).ends_with("Its crates are loaded first.")

    // While no ship is in a port, the flags are in the order of the freighters.
    flags[walrus - breaker_count] = name.first_bytes(1)
    expect tab.texts(css(".flag")) == flags
  }

  expect tab.is_disabled("Recall Sisu") and tab.is_disabled("Recall Ymer")

  // That's until after 17:00, when the pilots would have stepped in.
  tab.press("f")
  wait(7400ms)
  for key in ["b", "b"] { tab.press(key) }
  expect advised(tab).starts_with("Narwhal, strong hull, 6 crates for Isvik.")
  expect marked(tab) == ["1st Isvik"] and tab.attribute("Pilot for Sisu", "aria-pressed") == "false"
}

const changed_for_dalvik = "Walrus put back 6 crates for Alnes and loaded 6 for Dalvik."

test "by mouse or by key, Walrus changes her cargo for Dalvik, and the advice says so" {
  set_time_limit(20m)
  tab = open_paused()
  if each("mouse", "key") == "mouse" {
    tab.hover("Send Sisu to Dalvik")
    tab.click("Put Dalvik first")
  } else {
    tab.focus("Send Sisu to Calf Isle")
    tab.press("tab")
    point_at(tab, berth_of(tern))
    tab.press("m")
  }

  expect advised(tab).starts_with("{changed_for_dalvik} Dalvik's stores run out")
  expect marked(tab) == ["1st Dalvik"] and tab.texts(css(".crates dd")) == ["0", "56", "232"]
  expect tab.texts(css(".hull-strong.flag.waiting")) == ["D"]
  expect tab.texts(css(".hull-medium.flag")) == ["L", "L", "G", "G", "A"]
  tab.press("escape")
  expect advised(tab) == changed_for_dalvik
}

test "M marks the port that Tab has reached, or clears it, and relieves no pilot" {
  set_time_limit(20m)
  tab = open_paused()
  for key in ["a", "m"] { tab.press(key) }
  expect marked(tab) == []
  tab.focus("Send Sisu to Alnes")
  for (keys, expected) in [
    ("tab m", "1st Birka"), ("tab", "1st Birka"), ("m", "1st Calf Isle"), ("m", ""),
  ] {
    for key in keys.words() { tab.press(key) }
    expect marked(tab).join("") == expected
  }

  expect tab.attribute("Pilot for Sisu", "aria-pressed") == "true"
  expect tab.is_disabled("Recall Sisu")
}

test "a mark that's made while a lane is being drawn isn't lost when that's let go" {
  set_time_limit(20m)
  tab = open_paused()
  point_at(tab, berth_of(sisu))
  tab.pointer_down()
  point_at(tab, vec2(20, 20))
  tab.focus("Send Sisu to Alnes")
  for key in ["tab", "m"] { tab.press(key) }
  tab.pointer_up()
  expect marked(tab) == ["1st Birka"]
}

test "on a phone, a finger reads a port, puts another first and clears that, and sends nobody" {
  set_time_limit(20m)
  tab = open_phone()
  tab.tap("Calf Isle: 32 h")
  expect advised(tab)
    == "Calf Isle's stores run out at 17:00 on day 2. 16 crates are to come, and no landing is planned."

  // Dalvik is off to the east.
  tab.finger_down(css("canvas"), 370.0, 300.0)
  for x in [300.0, 200.0] { tab.finger_move(css("canvas"), x, 300.0) }
  tab.finger_up()
  for (button, expected) in [
    ("Dalvik: 36 h", ""), ("Put Dalvik first", "1st Dalvik"), ("Clear the mark", ""),
  ] {
    wait(1s)
    expect is_in_plain_view(tab, tab.bounding_box(button))
    tab.tap(button)
    expect marked(tab).join("") == expected
    expect advised(tab).starts_with(changed_for_dalvik) == (expected != "")
  }

  // The first tap on the ice only ends the hail.
  for sisu_has_a_lane in [false, true] {
    wait(1s)
    tab.tap(css("canvas"))
    expect tab.count(css(".mark")) == 0 and tab.is_enabled("Recall Sisu") == sisu_has_a_lane
  }
}

test "a small window shows the key to the hulls, each breaker's status and every town's hours" {
  set_time_limit(20m)
  screen = each(Screen.phone, Screen.phone_on_its_side, Screen.small)
  (width, height) = (screen.width, screen.height)
  tab = open_paused(screen: screen, has_touch: true)
  expect tab.texts(css(".choose small")) == ["Waiting", "Waiting", "Birka at 11:06"]
  expect tab.texts(css(".hulls small")) == ["12 cm", "25 cm", "50 cm"]
  expect tab.texts(css(".hulls b")) == ["4 h 00", "9 h 00", "16 h 30"]
  parts =
    tab.bounding_boxes(css(".hulls li, .choose small, .bridge footer, .advice, .zoomable-buttons"))
  for k, box in parts {
    expect 0.0 <= box.x <= F64(width) - box.width and 0.0 <= box.y <= F64(height) - box.height
    expect not parts[..k].any(other => other.overlaps(box))
  }

  if height > width { tab.tap("Show all") }
  hours = tab.bounding_boxes(css(".hours"))
  expect hours.size == 12 and hours.all(box => is_in_plain_view(tab, box))
}
