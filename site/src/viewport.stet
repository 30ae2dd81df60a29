// Which part of the sea the window shows.
import shading { Camera2d, Vec2, vec2 }
import extra/gestures { Motion }
import extra/zoomable/zoom { Extent, Zoom, drawn_at, point_at }

// The whole chart, with a margin for the towns and the panels.
const corner = vec2(-2, -1.5)
const span = vec2(68, 44.5)

pub const most_zoom = 4.0

// `width` and `height` are the window's, in CSS pixels. `chosen` is the view that the player last
// moved to, which `zoom` may differ from until they move it again.
pub data Viewport {
  width: F64 = 1280.0,
  height: F64 = 800.0,
  zoom: Zoom = Zoom(),
  chosen: Zoom = Zoom(),
}

fn Viewport.extents(self) -> (Extent, Extent) {
  fit = min(@width / F64(span.x), @height / F64(span.y))
  (Extent(@width, F64(span.x) * fit), Extent(@height, F64(span.y) * fit))
}

// The point of the sea that's under a pixel of the window.
pub fn Viewport.point_under(self, x: F64, y: F64) -> Vec2 {
  (across, down) = @extents()
  corner
    + span * vec2(
      F32(point_at(x, @zoom.x, @zoom.scale, across)),
      F32(point_at(y, @zoom.y, @zoom.scale, down)),
    )
}

pub fn Viewport.pixel_of(self, point: Vec2) -> (F64, F64) {
  (across, down) = @extents()
  part = ((point - corner) / span).to_f64()
  (drawn_at(part.x, @zoom.x, @zoom.scale, across), drawn_at(part.y, @zoom.y, @zoom.scale, down))
}

pub fn Viewport.camera(self) -> Camera2d {
  top_left = @point_under(0.0, 0.0)
  Camera2d { top_left, size: @point_under(max(@width, 1.0), max(@height, 1.0)) - top_left }
}

// A length on the screen, in the sea's units.
pub fn Viewport.pixels(self, count: F32) -> F32 { count * @camera().size.x / F32(max(@width, 1.0)) }

pub fn Viewport.follow(edit self, motion: Motion) {
  (across, down) = @extents()
  before = @camera()
  @zoom.follow(motion, across, down, most_zoom)
  if @camera() != before { @chosen = @zoom }
}

// The whole gulf would be tiny in an upright window, so that starts close in on the ice edge.
pub fn Viewport.resize(edit self, width: F64, height: F64) {
  if height > width and @height <= @width { @zoom = Zoom(scale: 1.1 * height / width, x: 0.28) }
  if height <= width and @height > @width { @zoom = @chosen }
  (@width, @height) = (width, height)
}

// Moves the view to put a point in the middle, as far as the chart's edges allow, unless it's
// already well clear of the panels. The widest of those are on the left.
pub fn Viewport.bring_into_view(edit self, point: Vec2) {
  (x, y) = @pixel_of(point)
  if 280.0 < x < @width - 80.0 and 100.0 < y < @height - 140.0 { return }
  (across, down) = @extents()
  to_the_middle = Motion { x, y, dx: @width / 2.0 - x, dy: @height / 2.0 - y }
  @zoom.follow(to_the_middle, across, down, most_zoom)
}
