import shading { Vec2, vec2 }
import test_tabs { BrowserTab, TestColor, css, open_blank_tab, open_tab, wait }
import ./play/chart
import ./play/game { Game }
import ./play/pilot
import ./rules/grid

with test_tabs

// In a window of this size, a cell is ten pixels across.
fn open_gulf() -> BrowserTab {
  tab = open_blank_tab()
  tab.add_gpu()
  tab.resize(680, 445)
  tab.visit("/")
  wait(50ms)
  tab
}

// The GPU is drawn in software, so this draws only the last frames.
fn let_pass(tab: BrowserTab, time: Duration) {
  tab.set_frame_rate(5)
  tab.set_gpu_drawing(false)
  wait(time - 400ms)
  tab.set_gpu_drawing(true)
  wait(400ms)
}

fn color_at(tab: BrowserTab, at: Vec2) -> TestColor {
  tab.color_at(css("canvas"), F64(at.x + 2) * 10.0, F64(at.y + 1.5) * 10.0)
}

fn is_water(color: TestColor) -> Bool { color.r < 70 and color.b < 130 and color.b > color.r }
fn is_ice(color: TestColor) -> Bool { 120 < color.r < 210 and color.b > color.r + 20 }
fn is_snow(color: TestColor) -> Bool { color.r > 210 and color.b > 210 }

test "the gulf is frozen, with open water to the west and in each port" {
  set_time_limit(120s)
  tab = open_gulf()
  expect is_water(color_at(tab, vec2(4, 31)))
  expect is_ice(color_at(tab, vec2(35, 24)))
  expect is_snow(color_at(tab, vec2(26.5, 9)))
  for harbor in chart.harbors { expect is_water(color_at(tab, grid.center(harbor.cell))) }
}

// The page's first winter, as the pilots play it.
fn piloted_until(minute: Int) -> Game {
  var game = Game(1)
  for _ in 0..minute {
    pilot.steer(edit game, _ => true)
    game.tick()
  }

  game
}

test "a channel opens behind a breaker, and not before it" {
  set_time_limit(120s)
  lane = piloted_until(1).traffic.vessels[1].passage
  leg = lane.first_where(it => it.arrive > 100) else panic("the lane is too short")
  tab = open_gulf()
  expect not is_water(color_at(tab, grid.center(leg.to)))
  let_pass(tab, 7s)
  expect is_water(color_at(tab, grid.center(leg.to)))
}

test "without a GPU, the page says what it needs" {
  expect open_tab("/").is_visible("This page needs WebGPU.")
}
