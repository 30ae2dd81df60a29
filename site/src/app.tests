import shading { vec2 }
import test_tabs { TestColor, css, open_tab, wait }
import ./helpers/games { dragged }
import ./helpers/gulf { color_at, in_the_lane, let_pass, open_gulf, point_at }
import ./helpers/names { alnes, berth_of, calf_isle, dalvik, fugley, lysvik, pool_of, sisu, tern }
import ./play/chart
import ./play/game { Game }
import ./rules/grid
import ./scene/forest
import ./scene/lamps
import ./scene/palette
import ./scene/towns
import ./scene/track

with test_tabs

fn is_water(color: TestColor) -> Bool { color.r < 70 and color.b < 130 and color.b > color.r }
fn is_ice(color: TestColor) -> Bool { 120 < color.r < 210 and color.b > color.r + 20 }
fn is_warm(color: TestColor) -> Bool { color.r > 120 and color.r > color.b + 40 }
fn is_snow(color: TestColor) -> Bool { color.r > 210 and color.b > 210 }

test "the gulf is frozen, with open water to the west and in each port" {
  set_time_limit(20m)
  tab = open_gulf()
  expect is_water(color_at(tab, vec2(4, 31)))
  expect is_ice(color_at(tab, vec2(35, 24)))
  expect is_snow(color_at(tab, vec2(26.5, 9)))
  for port in 0..12 { expect is_water(color_at(tab, pool_of(port))) }
}

test "a lane is drawn in dots, and the breaker then cuts it, and it heals to a lasting seam" {
  set_time_limit(160m)
  tab = open_gulf()
  untouched = color_at(tab, in_the_lane)
  expect is_ice(untouched)

  tab.set_gpu_drawing(false)
  point_at(tab, berth_of(sisu))
  tab.pointer_down()
  for step in 1..=9 { point_at(tab, berth_of(sisu) + vec2(F32(step), 0)) }
  tab.pointer_up()
  let_pass(tab, 400ms)
  expect is_warm(color_at(tab, in_the_lane))

  // A little brash floats in even a new channel.
  let_pass(tab, 7s)
  channel = List.filled_by(10, k => color_at(tab, in_the_lane - vec2(F32(k) * 0.2, 0)))
  expect channel.count(is_water) >= 7

  // After a whole day, the light is as it was at first.
  let_pass(tab, 64600ms)
  day_old = color_at(tab, in_the_lane)
  expect day_old.r > untouched.r + 12

  // And so it is on the last morning, when the seam has to be just as plain.
  tab.set_gpu_drawing(false)
  tab.click("Fast forward")
  let_pass(tab, 123600ms)
  expect tab.is_visible("Day 8 of 8") and tab.texts(css(".clock span"))[1].starts_with("09:")
  expect color_at(tab, in_the_lane).r >= day_old.r - 2
}

test "the shore has a forest, and each town has houses and a quay with timber on it" {
  set_time_limit(20m)
  (tab, cargo) = (open_gulf(), Game(1).cargo)
  tree =
    forest.trees().last_where(it => it.foot.y < 10 and 24 < it.foot.x < 29) else panic("no tree")
  expect color_at(tab, tree.foot - vec2(0, 0.15)).r < 150
  house = towns
      .houses(cargo, _ => false)
      .first_where(it => it.harbor == dalvik and it.walls.r > 0.3)
    else panic("no house")
  expect is_warm(color_at(tab, house.foot - vec2(0, 0.1)))
  for crate in towns.blocks(cargo).filter(block => block.color == palette.timber).chunks(8) {
    expect is_warm(color_at(tab, crate[0].at))
  }
}

test "laden freighters and the breakers wait at the ice edge" {
  set_time_limit(20m)
  tab = open_gulf()
  for anchorage in chart.anchorages {
    expect not is_water(color_at(tab, grid.center(anchorage) - vec2(0.45, 0)))
  }

  expect is_warm(color_at(tab, berth_of(tern)))
  expect is_warm(color_at(tab, berth_of(sisu) + vec2(0.55, 0)))
}

test "at night the ice is dark blue, and a lit house warms the snow around it" {
  set_time_limit(20m)
  tab = open_gulf()
  expect is_warm(color_at(tab, lamps.lighthouses[1].foot - vec2(0, 0.12)))
  let_pass(tab, 36s)
  ice = color_at(tab, vec2(46, 29))
  expect ice.r < 90 and ice.b > ice.r + 40

  // No crate has reached Lysvik yet, so it has just one lit house.
  house = towns
      .houses(Game(1).cargo, _ => false)
      .first_where(it => it.harbor == lysvik and it.is_lit)
    else panic("no house")
  expect color_at(tab, house.foot + vec2(0, 0.1)).r > ice.r + 50
}

test "a ship that will follow is ringed, and is then seen behind the breaker with her cargo" {
  set_time_limit(20m)
  tab = open_gulf()
  expect is_water(color_at(tab, berth_of(tern) - vec2(0, 1)))
  tab.set_gpu_drawing(false)
  point_at(tab, berth_of(sisu))
  tab.pointer_down()
  point_at(tab, pool_of(calf_isle))
  let_pass(tab, 400ms)
  expect color_at(tab, berth_of(tern) - vec2(0, 1)).r > 150

  tab.pointer_up()
  let_pass(tab, 6s)
  lane = dragged(Game(1), sisu, pool_of(calf_isle))
  (breaker, follower) =
    (lane.outcome.traffic.vessels[sisu].passage, lane.outcome.traffic.vessels[tern].passage)
  expect is_warm(color_at(tab, track.point(breaker, track.progress(breaker, 120) + 0.55)))
  expect is_warm(color_at(tab, track.point(follower, track.progress(follower, 120))))
  expect is_water(color_at(tab, berth_of(tern)))
}

test "zooming in draws the coast again, twice as large" {
  set_time_limit(20m)
  (tab, middle) = (open_gulf(), vec2(32, 20.75))
  zoomed_in = middle + (pool_of(fugley) - middle) * 2
  expect not is_water(color_at(tab, zoomed_in))
  tab.click("Zoom in")
  let_pass(tab, 400ms)
  expect is_water(color_at(tab, zoomed_in))
}

test "the game goes on where it was after the GPU is lost" {
  set_time_limit(20m)
  tab = open_gulf(is_drawn: false)
  let_pass(tab, 3200ms)
  tab.lose_gpu(missing_for: 1s)
  wait(2600ms)
  expect tab.texts(css(".clock span"))[1].starts_with("10:")
  expect is_ice(color_at(tab, vec2(35, 24)))
}

test "without a GPU, the page says what it needs" {
  expect open_tab("/").is_visible("This page needs WebGPU.")
}

test "on the second night, Alnes is dark, and Lysvik still has a light" {
  set_time_limit(40m)
  tab = open_gulf(is_drawn: false)
  for key in ["a", "a", "f"] { tab.press(key) }
  let_pass(tab, 31s)
  lit_at_first = towns.houses(Game(1).cargo, _ => false).filter(house => house.is_lit)
  glows = [alnes, lysvik].map(port => {
    house = lit_at_first.first_where(it => it.harbor == port) else panic("no house")
    color_at(tab, house.foot + vec2(0, 0.1)).r
  })

  expect glows[0] + 40 < glows[1]
}
