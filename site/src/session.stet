// The game that's being played, its clock, and the player's orders.
import shading { Vec2 }
import storage
import ./hail
import ./play/chart
import ./play/draft { Draft }
import ./play/game { Game }
import ./play/pilot
import ./rules/bests { Bests }
import ./rules/cargo { Port }
import ./rules/grid
import ./rules/weather { hour }
import ./scene/poses { at_rest, follow }

pub table Speed | label: Str     | minutes_a_second: F64 {
  paused        | "Pause"        | 0.0
  steady        | "Play"         | 20.0
  fast          | "Fast forward" | 70.0
}

// If the player has done nothing by now, they're taken to be watching.
const pilots_step_in = 8 * hour

// The reckoning says if a save has failed, which is quieter than Stet's notice.
live saved = storage.slot("bests", Bests(), shows_notice: false)
pub live bests = @saved.value
pub live has_failed_to_save = @saved.has_failed

pub var game = opening(@bests.first_without_one())

// The rules move a minute at a time. This runs smoothly in between, for the picture.
pub var minutes = 0.0
pub var poses = at_rest(@game.traffic.vessels)
pub var speed = Speed.steady
pub var chosen = 0
pub var draft: Draft? = none
pub var is_piloted = [false, false, false]
pub var has_played = false

// Whether a pilot has given a lane in this winter, which then can't be a best.
pub var was_piloted = false
pub var is_reading = false

// In the first winter, one breaker is already on its way to Birka, to show how it's done.
fn opening(winter: Int) -> Game {
  if winter > 1 { return Game(winter) }
  var lane = Draft(Game(1), 2, false)
  lane.reach(grid.center(chart.harbors[1].cell))
  lane.outcome
}

// The clock waits while a lane is being drawn, so that what the draft foretells is what happens.
pub fn advance(seconds: F64) {
  if @game.is_over() or @is_reading or @draft is not none { return }
  elapsed = seconds * @speed.minutes_a_second
  @minutes += elapsed
  while F64(@game.traffic.now + 1) <= @minutes and not @game.is_over() { tick() }
  follow(edit @poses, @game.traffic.vessels, @game.traffic.ice, F32(@minutes), F32(elapsed))
}

fn tick() {
  if @game.traffic.now == pilots_step_in and not @has_played { @is_piloted = [true, true, true] }
  piloted = @is_piloted
  if pilot.steer(edit @game, breaker => piloted[breaker]) { @was_piloted = true }
  @game.tick()
  if @game.is_over() and not @was_piloted {
    (winter, score) = (@game.winter.number, @game.score())
    @saved.change(it => it.record(winter, score))
  }
}

// The player gets every wheel back, or a pilot would give a lane before they could stop it.
pub fn begin_winter(number: Int) {
  @is_piloted = [false, false, false]
  @is_reading = false
  reset_to(number)
}

fn reset_to(winter: Int) {
  @game = opening(winter)
  @was_piloted = false
  @minutes = 0.0
  @poses = at_rest(@game.traffic.vessels)
  @draft = none
  hail.end()
}

// Someone who's only watching shouldn't have to press anything.
task roll_on {
  run while @game.is_over() and @is_piloted == [true, true, true]

  await sleep(15s)
  reset_to(@game.winter.number + 1)
}

pub fn set_reading(is_open: Bool) {
  drop_lane()
  @is_reading = is_open
}

pub fn set_speed(wanted: Speed) { @speed = wanted }

pub fn choose(breaker: Int) { @chosen = breaker }

pub fn toggle_pilot(breaker: Int) {
  @is_piloted[breaker] = not @is_piloted[breaker]
  @has_played = true
}

// Giving a breaker an order relieves its pilot.
fn take_over(breaker: Int) {
  @is_piloted[breaker] = false
  @has_played = true
}

pub fn recall(breaker: Int) {
  if not @game.traffic.can_recall(breaker) { return }
  drop_lane()
  take_over(breaker)
  @game.recall(breaker)
}

// Puts a port first, or clears its mark. A draft has its own copy of the game, which would undo
// that if it were let go.
pub fn toggle_first(port: Port) {
  if not @game.put_first(if @game.first == port { none } else { port }) { return }
  drop_lane()
  @has_played = true
}

// A press on a ring or beside a hull may only be a click, so this doesn't choose the breaker yet.
pub fn begin_lane(breaker: Int, replaces: Bool) { @draft = Draft(@game, breaker, replaces) }

pub fn draw_lane_to(point: Vec2) {
  edit lane = @draft else return
  lane.reach(point)
  @chosen = lane.breaker
}

pub fn drop_lane() { @draft = none }

pub fn finish_lane() {
  lane = @draft.take() else return
  if not lane.is_an_order() { return }
  take_over(lane.breaker)
  @game = lane.outcome
  hail.give_a_lane()
}

// Sends the chosen breaker on from the end of its lane, by the quickest way.
pub fn send_to(point: Vec2) {
  begin_lane(@chosen, false)
  draw_lane_to(point)
  finish_lane()
}
