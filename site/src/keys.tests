import test_tabs { BrowserTab, css }
import ./gulf { open_gulf, open_paused, point_at }
import ./play/chart
import ./rules/grid

with test_tabs

test "the key for a recall leaves a pilot in charge if there's nothing to recall" {
  set_time_limit(20m)
  tab = open_gulf(is_drawn: false)
  for key in ["a", "r"] { tab.press(key) }
  expect tab.attribute("Pilot for Sisu", "aria-pressed") == "true"
}

test "the keys that move the view still work after a button has been pressed" {
  set_time_limit(20m)
  tab = open_gulf(is_drawn: false)
  tab.click("Zoom in")
  tab.press("0")
  expect tab.is_disabled("Zoom out")
}

fn all_that_shows(tab: BrowserTab) -> (Text, F64, F64) {
  board = tab.bounding_boxes(css(".board"))[0]
  (tab.screen(), board.x, board.y)
}

test "each key does just what its button does, wherever the focus is" {
  set_time_limit(20m)
  (typed, clicked) = (open_gulf(is_drawn: false), open_gulf(is_drawn: false))
  for tab in [typed, clicked] { tab.click("Send Sisu to Isvik") }
  var steps: List<(Text, Text)> = [
    ("f", "Fast forward"), ("p", "Pause"), ("+", "Zoom in"), ("+", "Zoom in"), ("-", "Zoom out"),
    ("0", "Show all"),
  ]
  for k, name in ["Sisu", "Ymer", "Tarmo"] {
    steps.push(("{k + 1}", name))
    for _ in 0..2 {
      steps.extend([("a", "Pilot for {name}"), ("r", "Recall {name}")])
    }
  }

  for k, (key, button) in steps {
    typed.focus(["Sisu", "Ymer", "Tarmo"][k % 3])
    typed.press(key)
    if not clicked.is_disabled(button) { clicked.click(button) }
    expect all_that_shows(typed) == all_that_shows(clicked)
  }
}

fn advised(tab: BrowserTab) -> Text { tab.texts(css(".advice")).join("") }

test "keys step through the freighters, who answer as they do to the pointer, and order nothing" {
  set_time_limit(20m)
  (typed, pointed) = (open_paused(), open_paused())
  answers = chart.anchorages.map(anchorage => {
    point_at(pointed, grid.center(anchorage))
    advised(pointed)
  })

  expect Set.of(answers).size == 14 and answers[0].starts_with("Tern, light hull")
  at_first = all_that_shows(typed)
  for (key, in_turn) in [("n", answers), ("b", answers.reversed())] {
    for answer in in_turn + [in_turn[0]] {
      typed.press(key)
      expect advised(typed) == answer
    }

    typed.press("escape")
    expect all_that_shows(typed) == at_first
  }

  typed.press("?")
  expect typed.is_visible("Hail the next freighter")
    and typed.is_visible("Hail the freighter before")
}
