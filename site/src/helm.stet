// What the pointer does on the sea. A drag from a breaker draws a lane, and any other moves the
// view.
import shading { Vec2 }
import extra/gestures { Motion, Pointers }
import ./hail { is_touch }
import ./play/fleet { breaker_count }
import ./rules/grid
import ./session
import ./viewport { Viewport }

pub var viewport = Viewport {}
pub var can_grab = false

var pointers = Pointers()

// What the latest press was on, if it hasn't turned out to be a drag. One on a grip begins a lane
// too, in case it does.
data Press { vessel: Int?, is_on_a_grip: Bool }
var pressed: Press? = none

pub fn resize(width: F64, height: F64) {
  if (@viewport.width, @viewport.height) != (width, height) { @viewport.resize(width, height) }
}

pub fn move_view(motion: Motion) { @viewport.follow(motion) }

pub fn turn_wheel(event: PointerEvent) { move_view(gestures.wheel(event, always_zooms: true)) }

pub fn zoom_by(scale: F64) {
  move_view(Motion { x: @viewport.width / 2.0, y: @viewport.height / 2.0, scale })
}

pub fn bring_into_view(point: Vec2) { @viewport.bring_into_view(point) }

pub fn press(event: PointerEvent) {
  if event.button != 0 { return }
  add_pointer(event)
  hail.press_chart(event)
  if @pointers.count() > 1 { return }

  (grip, vessel) = (grip_at(point_of(event)), vessel_at(point_of(event)))
  if grip is some(Grip { breaker, is_hull }) {
    session.begin_lane(breaker, is_hull)
    if is_hull and vessel == breaker { session.choose(breaker) }
  }

  @pressed = Press { vessel, is_on_a_grip: grip is not none }
}

// A finger on a name or a panel has that button to itself, unless it's half of a pinch.
pub fn press_a_control(event: PointerEvent) {
  if is_touch(event) { add_pointer(event) }
}

pub fn move_on_a_control(event: PointerEvent) {
  if @pointers.move(event) is some(motion) and motion.pointer_count > 1 { move_view(motion) }
}

// A second finger means a pinch.
fn add_pointer(event: PointerEvent) {
  @pointers.press(event)
  @pressed = none
  if @pointers.count() > 1 { session.drop_lane() }
}

pub fn move(event: PointerEvent) {
  point = point_of(event)
  if @pointers.count() == 0 and hail.point_at_chart(vessel_at(point), event) {
    @can_grab = grip_at(point) is not none
  }

  motion = @pointers.move(event) else return
  if session.draft is none { move_view(motion) } else { session.draw_lane_to(point) }
}

pub fn lift(event: PointerEvent) {
  was_dropped = @pressed?.is_on_a_grip == true and session.draft is none
  if not @pointers.lift(event) or was_dropped { @pressed = none }
  session.finish_lane()
}

// A click or a tap is heard here and not in `lift`, because Stet drops the second click of two if
// the first was on something else, such as a dialog's button.
pub fn click(event: PointerEvent) {
  Press { vessel, .. } = @pressed.take() else return
  if hail.click_chart(vessel) { return }
  if vessel is some(breaker) { session.choose(breaker) } else { session.send_to(point_of(event)) }
}

pub fn cancel(event: PointerEvent) {
  @pointers.cancel(event)
  session.drop_lane()
}

fn point_of(event: PointerEvent) -> Vec2 { @viewport.point_under(event.x, event.y) }

// A breaker can be taken by its hull, or by the ring at the end of its lane.
data Grip { breaker: Int, is_hull: Bool }

fn grip_at(point: Vec2) -> Grip? {
  hulls = session.poses[..breaker_count].map(pose => pose.at)
  ends = List.filled_by(breaker_count, id => {
    session.game.traffic.vessels[id].passage.last().map(leg => grid.center(leg.to)) else hulls[id]
  })

  found = try nearest(hulls + ends, point, grip_radius())
  Grip { breaker: found % breaker_count, is_hull: found < breaker_count }
}

fn grip_radius() -> F32 { max(1.25, @viewport.pixels(20)) }

// A breaker can be hit from further off than a freighter, but never past one that's nearer.
fn vessel_at(point: Vec2) -> Int? {
  within = if grip_at(point)?.is_hull == true { grip_radius() } else { 1 }
  nearest(session.poses.map(pose => pose.at), point, within)
}

fn nearest(places: [Vec2], point: Vec2, within: F32) -> Int? {
  var found: Int? = none, least = within
  for k, place in places {
    if (place - point).length() < least { (found, least) = (k, (place - point).length()) }
  }

  found
}
