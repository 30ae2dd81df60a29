import shading { Vec2, direction, vec2 }
import test_tabs { BrowserTab, css, wait }
import ./helpers/games { clicked, opening, run_for }
import ./helpers/gulf {
  advised, click_at, first_orders, open_gulf, open_paused, orders, play_to_the_end, point_at,
  tap_at,
}
import ./helpers/names {
  berth_of, birka, dalvik, eidsund, holm, lysvik, narwhal, pool_of, sisu, tarmo, tern, ymer,
}
import ./play/fleet { roster }
import ./scene/poses { at_rest, follow }
import ./words

with test_tabs

fn chosen(tab: BrowserTab) -> Text { tab.texts(css(".choose[aria-pressed=true] b")).join("") }

test "a press on Sisu that doesn't move asks for its lane, and gives no order" {
  set_time_limit(20m)
  tab = open_paused(screen: :large)
  tab.point_at(css("canvas"), 309.0, 437.0)
  tab.pointer_down()
  expect advised(tab) == "Draw Sisu's lane. The clock waits for you."
  tab.pointer_up()
  expect orders(tab) == first_orders
}

test "a breaker that's pressed, dropped with Escape and let go gets no order" {
  set_time_limit(20m)
  tab = open_gulf(is_drawn: false)
  point_at(tab, berth_of(tarmo))
  tab.pointer_down()
  tab.press("escape")
  tab.pointer_up()
  expect orders(tab) == first_orders
}

// A whole winter is slow to play, so this one also has a browser that won't save its best.
test "a double click that begins the next winter gives no order" {
  set_time_limit(60m)
  tab = open_gulf(is_drawn: false)
  for key in ["a", "a", "f"] { tab.press(key) }
  tab.set_storage_full(true)
  play_to_the_end(tab)
  expect tab.texts(css(".best"))[0].ends_with("This browser wouldn't save it.")
  tab.double_click("Begin the next winter")
  expect tab.is_visible("Day 1 of 8")
  expect orders(tab) == ["Waiting", "Waiting", "Waiting"]
}

test "of all that a pointer can do, only a lane that's let go or a click on the sea is an order" {
  set_time_limit(20m)
  tab = open_gulf(is_drawn: false)
  tab.press("p")
  (ice, ring) = (vec2(45, 22), pool_of(birka))
  for start in [berth_of(sisu), berth_of(tarmo), ring, ice] {
    for is_dragged in [false, true] {
      for keys in ["", "escape", "? escape"] {
        is_an_order = if start == ice {
          not is_dragged
        } else {
          (is_dragged or start == ring) and keys == ""
        }

        if is_an_order { continue }
        point_at(tab, start)
        tab.pointer_down()
        if is_dragged { point_at(tab, vec2(33, 28)) }
        for key in keys.words() { tab.press(key) }
        tab.pointer_up()
        expect orders(tab) == first_orders
      }
    }
  }

  tab.press("?")
  tab.double_click("Back to the ice")
  expect orders(tab) == first_orders

  for finger in [1, 2] {
    tab.finger_down(css("canvas"), 400.0 + F64(finger) * 40.0, 235.0, finger: finger)
  }

  for finger in [1, 2] { tab.finger_up(finger: finger) }
  expect orders(tab) == first_orders

  tab.tap(css("canvas"))
  expect orders(tab)[tarmo].starts_with("Lane's end")
}

test "a drag from the hull of a convoy's breaker takes it on by the quickest way" {
  set_time_limit(20m)
  tab = open_paused()
  tab.click("Send Sisu to Holm")
  point_at(tab, berth_of(sisu))
  tab.pointer_down()
  for step in 1..=30 {
    point_at(tab, berth_of(sisu).mix(pool_of(lysvik), F32(step) / 30))
  }

  tab.pointer_up()
  expect orders(tab)[sisu] == "Lysvik at 19:50"
}

test "a click on Tarmo's ring at Birka sends the chosen breaker to Birka" {
  set_time_limit(20m)
  (tab, by_name) = (open_paused(), open_paused())
  click_at(tab, pool_of(birka))
  by_name.click("Send Sisu to Birka")
  expect tab.attribute("Sisu", "aria-pressed") == "true"
  expect orders(tab) == orders(by_name)
  expect orders(tab)[sisu].starts_with("Birka at") and orders(tab)[tarmo] == "Birka at 11:06"
}

test "a drag from Tarmo's ring at Birka lengthens Tarmo's lane" {
  set_time_limit(20m)
  (tab, by_name) = (open_paused(), open_paused())
  point_at(tab, pool_of(birka))
  tab.pointer_down()
  point_at(tab, pool_of(eidsund))
  tab.pointer_up()
  for button in ["Tarmo", "Send Tarmo to Eidsund"] { by_name.click(button) }
  expect tab.attribute("Tarmo", "aria-pressed") == "true"
  expect orders(tab) == orders(by_name) and orders(tab)[tarmo].starts_with("Eidsund at")
}

test "a click on any part of a ring, whoever's it is, sends the chosen breaker to what's under it" {
  set_time_limit(20m)
  (tab, ice) = (open_paused(), vec2(46, 20.8))
  var game = opening()
  for (breaker, point) in [
    (ymer, ice),
    (sisu, ice + vec2(1, 0)),
    (tarmo, ice + vec2(-0.8, 0)),
    (ymer, pool_of(dalvik)),
    (sisu, pool_of(dalvik) + vec2(0.5, 0)),
    (sisu, vec2(8, 30)),
    (ymer, vec2(8, 30)),
    (ymer, vec2(9, 30)),
  ] {
    tab.press("{breaker + 1}")
    click_at(tab, point)
    before = copy game.traffic.vessels[breaker]
    game = clicked(game, breaker, point)
    expect game.traffic.vessels[breaker] != before
    expect orders(tab) == List.filled_by(3, id => words.of_breaker(game, id))
    expect chosen(tab) == roster[breaker].name
  }
}

test "a click on a vessel that's in a ring chooses or hails it, and sends nobody" {
  set_time_limit(20m)
  tab = open_paused()

  // Sisu's lane ends right ahead of each, and the click is on her bow.
  for (id, name, advice) in [(tern, "Sisu", "Tern, light hull"), (ymer, "Ymer", "")] {
    click_at(tab, berth_of(id) + vec2(1.45, 0))
    before = orders(tab)
    click_at(tab, berth_of(id) + vec2(0.6, 0))
    expect advised(tab).starts_with(advice)
    expect orders(tab) == before and chosen(tab) == name
  }
}

// Narwhal is then berthed beside Tarmo, in Birka.
fn open_at_ten_past_noon() -> BrowserTab {
  tab = open_paused()
  tab.press("p")
  wait(9600ms)
  tab.press("p")
  expect tab.is_visible("12:10")
  tab
}

test "pointing at Narwhal or clicking her hails her, though she lies beside Tarmo" {
  set_time_limit(20m)
  tab = open_at_ten_past_noon()
  tab.resize(1360, 890)
  wait(400ms)
  tab.point_at(css("canvas"), 479.0, 728.0)
  expect advised(tab).starts_with("Narwhal, strong hull")
  tab.pointer_down()
  tab.pointer_up()
  expect advised(tab).starts_with("Narwhal, strong hull") and chosen(tab) == "Sisu"

  tab.resize(680, 445)
  wait(400ms)
  click_at(tab, pool_of(holm))
  expect orders(tab)[sisu].starts_with("Holm at") and orders(tab)[tarmo] == "Waiting"
}

// The vessel that's nearest a point, if that's clear however the frames happened to fall.
fn plainly_nearest(point: Vec2, places: [Vec2]) -> Int? {
  by_distance =
    List.filled_by(places.size, id => (id, (places[id] - point).length())).sorted_by(it => it.1)
  if by_distance[0].1 + 0.15 < by_distance[1].1 { by_distance[0].0 } else { none }
}

test "all around a breaker, pointing, a click and a tap each go to the nearest vessel" {
  set_time_limit(20m)
  tab = open_at_ten_past_noon()
  var game = opening(), poses = at_rest(game.traffic.vessels)
  while game.traffic.now < 192 {
    run_for(edit game, 4)
    follow(edit poses, game.traffic.vessels, game.traffic.ice, F32(game.traffic.now), 4)
  }

  var answered = Set<Int>()
  for (breaker, distance) in [(tarmo, F32(0.6)), (tarmo, F32(1.4)), (ymer, F32(1.8))] {
    for turn in 0..6 {
      point = poses[breaker].at + direction(F32(turn) * 1.047) * distance
      id = plainly_nearest(point, poses.map(pose => pose.at)) else continue
      (hailed, picked) = if id < 3 { ("", roster[id].name) } else { (roster[id].name, "Sisu") }
      answered.add(id)
      for way in ["point", "click", "tap"] {
        match way {
          "point" => point_at(tab, point)
          "click" => click_at(tab, point)
          else => tap_at(tab, point)
        }

        said = advised(tab)
        expect (roster.first_where(ship => said.starts_with("{ship.name},"))?.name else "")
          == hailed
        expect chosen(tab) == (if way == "point" { "Sisu" } else { picked })
        for key in ["escape", "1"] { tab.press(key) }
      }
    }
  }

  expect orders(tab) == ["Waiting", "Waiting", "Waiting"] and answered.size >= 4

  // A drag draws a breaker's lane, even if it begins a little nearer to her neighbor.
  point_at(tab, poses[tarmo].at.mix(poses[narwhal].at, 0.7))
  tab.pointer_down()
  point_at(tab, pool_of(eidsund))
  tab.pointer_up()
  expect chosen(tab) == "Tarmo" and orders(tab)[tarmo].starts_with("Eidsund at")
}
