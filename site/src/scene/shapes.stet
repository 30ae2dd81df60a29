// Patterns and outlines that several shaders use. A distance is negative inside its shape.
import shading { Quad, Rgb, Rgba, Vec2, floor, fract, saturate, transparent, vec2 }
import ./sky { Sky }

// Something that's cut out of a quad. Its color is premultiplied.
pub trait Figure {
  quad(self) -> Quad
  color_at(self, at: Vec2, sky: Sky) -> Rgba
}

// Two numbers from 0.0 to 1.0, which look random and are fixed for each whole point.
pub fn scatter(point: Vec2) -> Vec2 {
  (a, b, c) = (fract(point.x * 0.1031), fract(point.y * 0.103), fract(point.x * 0.0973))
  stir = a * (b + 33.33) + b * (c + 33.33) + c * (a + 33.33)
  vec2(fract((a + b + 2 * stir) * (c + stir)), fract((a + c + 2 * stir) * (b + stir)))
}

// One piece of a plane that's broken into pieces about 1.0 across. `margin` is how far the point is
// from the piece's edge, and `luck` is the piece's own random numbers.
pub data Shard { center: Vec2, margin: F32, luck: Vec2 }

pub fn shard_at(at: Vec2) -> Shard {
  var nearest: F32 = 9, second: F32 = 9, home = Vec2.zero()
  for k in 0..9 {
    square = at.map(floor) + vec2(F32(k % 3 - 1), F32(k / 3 - 1))
    distance = (square + scatter(square) - at).length()
    second = min(second, max(distance, nearest))
    if distance < nearest { (nearest, home) = (distance, square) }
  }

  Shard { center: home + scatter(home), margin: (second - nearest) / 2, luck: scatter(home + 71) }
}

// How far along a line its nearest point is, from 0.0 to 1.0.
pub fn along_line(at: Vec2, from: Vec2, to: Vec2) -> F32 {
  saturate((at - from).dot(to - from) / max((to - from).length_squared(), 0.000001))
}

// How much of a pixel of this size a shape covers.
pub fn coverage(distance: F32, pixel: F32) -> F32 { saturate(0.5 - distance / pixel) }

pub fn box(at: Vec2, half_size: Vec2, rounding: F32 = 0) -> F32 {
  outside = at.abs() - half_size + rounding
  outside.max(Vec2.zero()).length() + min(max(outside.x, outside.y), 0) - rounding
}

// A picture that's built up from shapes, with the later ones on top. Its color is premultiplied.
pub data Paint { pixel: F32, color: Rgba = transparent }

pub fn Paint.add(edit self, distance: F32, color: Rgb, opacity: F32 = 1) {
  @color = @color.mix(color.opaque(), coverage(distance, @pixel) * opacity)
}

pub fn Paint.light(edit self, light: Rgb) { @color = @color * light.opaque() }
