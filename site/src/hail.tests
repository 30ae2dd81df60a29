import shading { Vec2, vec2 }
import test_tabs { BrowserTab, css, wait }
import ./helpers/gulf {
  advised, click_at, first_best, first_orders, open_paused, open_phone, orders, pixel_of, point_at,
  restore_the_view, tap_at, tap_pixel,
}
import ./helpers/names { berth_of, dunlin, sisu, tern, ymer }

with test_tabs

test "on a phone, the news of a dark town follows Tern's words, and a lane ends her hail" {
  set_time_limit(20m)
  tab = open_phone()
  tap_pixel(tab, 65.0, 311.0)

  // The pilots would otherwise step in, and keep Alnes lit.
  for button in ["Pilot for Sisu", "Pilot for Sisu", "Fast forward"] { tab.tap(button) }
  wait(20800ms)
  tab.tap("Pause")
  expect tab.texts(css(".clock span"))[..2] == ["Day 2 of 8", "09:10"]
  expect advised(tab).starts_with("Tern, light hull")
  expect advised(tab).ends_with(". Alnes went dark at 09:00.")
  tab.tap("Send Sisu to Calf Isle")
  expect advised(tab).starts_with("Alnes went dark at 09:00.")
}

test "after Tern is tapped, a tap on the ice only ends her hail, and a second sends Sisu" {
  set_time_limit(20m)
  tab = open_phone()
  hint = advised(tab)
  tap_pixel(tab, 65.0, 311.0)
  expect advised(tab).starts_with("Tern, light hull")
  tap_pixel(tab, 230.0, 350.0)
  expect advised(tab) == hint and orders(tab) == first_orders
  tap_pixel(tab, 230.0, 350.0)
  expect orders(tab)[sisu] == "Lane's end at 10:23"
}

type Hailing = tapping_tern | tapping_a_port | by_key

type Deed =
  | tap_the_ice
  | tap_tern
  | tap_dunlin
  | tap_ymer
  | tap_a_name
  | drag_from_sisu
  | pan
  | begin_a_winter

// Whose words the advice then begins with, if anyone's.
table answer_after(hailing: Hailing, deed: Deed) -> Str {
  :tapping_tern or :by_key | :tap_dunlin => "Dunlin"
  :tapping_tern            | :pan        => "Tern"
  :by_key                  | :tap_tern or :tap_a_name or :drag_from_sisu => "Tern"
  :by_key                  | :pan        => "Tern"
  _                        | _           => ""
}

table sends_sisu(hailing: Hailing, deed: Deed) -> Bool {
  _       | :tap_a_name or :drag_from_sisu => true
  :by_key | :tap_the_ice                   => true
  _       | _                              => false
}

fn hail_by(tab: BrowserTab, hailing: Hailing) {
  match hailing {
    :tapping_tern => tap_pixel(tab, 65.0, 311.0)
    :tapping_a_port => tab.tap("Calf Isle: 32 h")
    :by_key => {
      tab.press("n")
      restore_the_view(tab)
    }
  }
}

fn who_answers(tab: BrowserTab) -> Text {
  ["Tern", "Dunlin", "Calf Isle"].first_where(name => advised(tab).starts_with(name)) else ""
}

fn carry_out(tab: BrowserTab, deed: Deed) {
  match deed {
    :tap_the_ice => tap_at(tab, vec2(19, 17), on: :phone)
    :tap_tern => tap_at(tab, berth_of(tern), on: :phone)
    :tap_dunlin => tap_at(tab, berth_of(dunlin), on: :phone)
    :tap_ymer => tap_at(tab, berth_of(ymer), on: :phone)
    :tap_a_name => tab.tap("Send Sisu to Alnes")
    :drag_from_sisu => drag(tab, berth_of(sisu), berth_of(sisu) + vec2(6, 0))
    :pan => {
      drag(tab, vec2(19, 17), vec2(16, 17))
      restore_the_view(tab)
    }
    :begin_a_winter => start_over(tab)
  }
}

fn drag(tab: BrowserTab, from: Vec2, to: Vec2) {
  (start, end) = (pixel_of(from, on: :phone), pixel_of(to, on: :phone))
  tab.finger_down(css("canvas"), start.0, start.1)
  tab.finger_move(css("canvas"), end.0, end.1)
  tab.finger_up()
}

fn start_over(tab: BrowserTab) {
  for button in ["How to play", "Start winter 1"] { tab.tap(button) }
}

test "whatever follows a hail on a phone ends it or keeps it, and sends Sisu, just when it should" {
  set_time_limit(20m)
  tab = open_phone()
  tab.store(:local, "bests", first_best)
  for hailing in Hailing.all {
    for deed in Deed.all {
      hail_by(tab, hailing)
      expect who_answers(tab) == (if hailing == :tapping_a_port { "Calf Isle" } else { "Tern" })
      wait(600ms)
      carry_out(tab, deed)
      expect (hailing, deed, who_answers(tab), orders(tab) != first_orders)
        == (hailing, deed, answer_after(hailing, deed), sends_sisu(hailing, deed))
      for key in ["escape", "1"] { tab.press(key) }
      start_over(tab)
    }
  }
}

test "the news of a dark town follows whoever is hailed, by mouse, by finger or by key" {
  set_time_limit(20m)
  tab = open_paused()
  for key in ["a", "a", "f"] { tab.press(key) }
  wait(20800ms)
  tab.press("p")
  for way in ["point", "click", "tap", "key", "name"] {
    match way {
      "point" => point_at(tab, berth_of(tern))
      "click" => click_at(tab, berth_of(tern))
      "tap" => tap_at(tab, berth_of(tern))
      "key" => tab.press("n")
      else => tab.hover("Send Sisu to Calf Isle")
    }

    expect who_answers(tab) == (if way == "name" { "Calf Isle" } else { "Tern" })
    expect advised(tab).ends_with(". Alnes went dark at 09:00.")
    tab.press("escape")
  }
}

test "Dalvik answers again once the mouse leaves Tern, and one click ends that and sends Sisu" {
  set_time_limit(20m)
  tab = open_paused(screen: :large)
  stores = "Dalvik's stores run out at 21:00 on day 2."
  tab.focus("Send Sisu to Calf Isle")
  tab.press("tab")
  expect advised(tab).starts_with(stores)
  tab.point_at(css("canvas"), 180.0, 307.0)
  expect advised(tab).starts_with("Tern, light hull")
  tab.point_at(css("canvas"), 700.0, 500.0)
  expect advised(tab).starts_with(stores)
  tab.pointer_down()
  tab.pointer_up()
  expect advised(tab) == "" and orders(tab)[sisu] == "Lane's end at 13:30"
}

test "a freighter's hail that a key began ends when the mouse moves over the ice" {
  set_time_limit(20m)
  tab = open_paused(screen: :large)
  tab.press("n")
  expect advised(tab).starts_with("Tern, light hull")
  tab.point_at(css("canvas"), 700.0, 500.0)
  expect advised(tab) == "Drag from the red icebreaker to a port, and see who follows."
}
