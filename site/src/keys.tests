import test_tabs { BrowserTab, css, wait }
import ./helpers/gulf { advised, in_the_lane, is_in_plain_view, open_gulf, open_paused, point_at }
import ./helpers/names { berth_of, sisu }
import ./play/chart
import ./rules/grid

with test_tabs

test "keys choose a breaker, hand it to a pilot, pause and drop a lane" {
  set_time_limit(20m)
  tab = open_gulf(is_drawn: false)
  for key in ["p", "2", "a"] { tab.press(key) }
  for button in ["Pause", "Ymer", "Pilot for Ymer"] {
    expect tab.attribute(button, "aria-pressed") == "true"
  }

  point_at(tab, berth_of(sisu))
  tab.pointer_down()
  point_at(tab, in_the_lane)
  tab.press("escape")
  tab.pointer_up()
  expect tab.is_disabled("Recall Sisu")
}

test "the key for a recall leaves a pilot in charge if there's nothing to recall" {
  set_time_limit(20m)
  tab = open_gulf(is_drawn: false)
  for key in ["a", "r"] { tab.press(key) }
  expect tab.attribute("Pilot for Sisu", "aria-pressed") == "true"
}

test "the keys that move the view still work after a button has been pressed" {
  set_time_limit(20m)
  tab = open_gulf(is_drawn: false)
  tab.click("Zoom in")
  tab.press("0")
  expect tab.is_disabled("Zoom out")
}

// All of the page's text, and where a name is drawn, which moves with the view.
fn text_and_view(tab: BrowserTab) -> (Text, F64, F64) {
  board = tab.bounding_boxes(css(".board"))[0]
  (tab.screen(), board.x, board.y)
}

test "each key does just what its button does, wherever the focus is" {
  set_time_limit(20m)
  (typed, clicked) = (open_paused(), open_paused())
  for tab in [typed, clicked] { tab.click("Send Sisu to Isvik") }
  var steps: List<(Text, Text)> = [
    ("f", "Fast forward"), ("p", "Pause"), ("+", "Zoom in"), ("+", "Zoom in"), ("-", "Zoom out"),
    ("0", "Show all"),
  ]
  for k, name in ["Sisu", "Ymer", "Tarmo"] {
    steps.push(("{k + 1}", name))
    for _ in 0..2 {
      steps.extend([("a", "Pilot for {name}"), ("r", "Recall {name}")])
    }
  }

  for k, (key, button) in steps {
    typed.focus(["Sisu", "Ymer", "Tarmo"][k % 3])
    typed.press(key)
    if not clicked.is_disabled(button) { clicked.click(button) }
    expect text_and_view(typed) == text_and_view(clicked)
  }
}

test "keys step through the freighters, who answer as they do to the pointer, and order nothing" {
  set_time_limit(20m)
  (typed, pointed) = (open_paused(), open_paused())
  answers = chart.anchorages.map(anchorage => {
    point_at(pointed, grid.center(anchorage))
    advised(pointed)
  })

  expect Set.of(answers).size == 14 and answers[0].starts_with("Tern, light hull")
  at_first = text_and_view(typed)
  for (key, in_turn) in [("n", answers), ("b", answers.reversed())] {
    for answer in in_turn + [in_turn[0]] {
      typed.press(key)
      expect advised(typed) == answer
    }

    typed.press("escape")
    expect text_and_view(typed) == at_first
  }

  typed.press("?")
  expect typed.is_visible("Hail the next freighter")
    and typed.is_visible("Hail the freighter before")
}

test "in a view that's zoomed in, each port that Tab reaches comes into plain view" {
  set_time_limit(20m)
  tab = open_paused()
  for (width, height, zooms) in [(1020, 668, 2), (1020, 668, 1), (680, 445, 2), (390, 800, 0)] {
    tab.resize(width, height)
    wait(400ms)
    if width > height { tab.press("0") }
    for _ in 0..zooms { tab.click("Zoom in") }
    for _ in 0..20 { tab.press("left") }
    tab.focus("Send Sisu to Outer Quay")
    names = chart.harbors.map(harbor => "Send Sisu to {harbor.name}")
    for (key, in_turn) in [("shift+tab", names.reversed()), ("tab", names)] {
      for name in in_turn[1..] {
        tab.press(key)
        expect tab.is_focused(name) and is_in_plain_view(tab, tab.bounding_box(name))
      }
    }
  }
}

test "where the chart's edge leaves a port level with a panel, Tab brings its name to the front" {
  set_time_limit(20m)
  tab = open_paused()
  tab.resize(390, 640)
  wait(400ms)
  tab.click("Zoom in")
  tab.focus("Send Sisu to Dalvik")
  tab.press("tab")
  expect tab.bounding_box("Send Sisu to Eidsund").overlaps(tab.bounding_box(css(".bridge")))
  tab.click("Send Sisu to Eidsund")
  tab.resize(1020, 668)
  expect tab.texts(css(".choose small"))[sisu].starts_with("Eidsund at")
}

test "a freighter that a key hails comes into plain view" {
  set_time_limit(20m)
  tab = open_paused()
  tab.resize(1020, 668)
  wait(400ms)
  for _ in 0..2 { tab.click("Zoom in") }
  for k in 0..14 {
    tab.press("n")
    expect is_in_plain_view(tab, tab.bounding_boxes(css(".pin > .flag"))[k])
  }
}
