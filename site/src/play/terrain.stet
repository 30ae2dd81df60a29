// The shape of the coast and of the pack ice. The rules sample these at each cell, and the shaders
// at each pixel, so the picture shows the same sea that the ships sail.
import shading { Vec2, abs, mix, noise, saturate, smoothstep, vec2 }

// Roughly how far a point is from the coast. It's negative at sea.
pub fn inland(at: Vec2) -> F32 {
  capes = max(
    max(ridge(at, vec2(28, 1), vec2(26.5, 9.5), 1.9), ridge(at, vec2(43, 39), vec2(41, 30), 2.1)),
    ridge(at, vec2(64, 17), vec2(55, 19.5), 2),
  )
  islands =
    max(ridge(at, vec2(25, 23), vec2(28, 25), 2.2), ridge(at, vec2(38, 15), vec2(42, 13.5), 2.3))
  skerries = max(
    max(
      ridge(at, vec2(20, 13), vec2(20.6, 12.4), 0.9),
      ridge(at, vec2(49, 26), vec2(50, 26.4), 0.9),
    ),
    ridge(at, vec2(0.6, 18.4), vec2(1, 22), 2.1),
  )
  max(smooth_max(mainland(at), capes), max(islands, skerries)) + (lumps(at * 0.42) - 0.5) * 2.2
}

// The shores of a gulf that widens to the west.
fn mainland(at: Vec2) -> F32 {
  from_middle = vec2(max(at.x - 52, 0), max(abs(at.y - 20) - 7, 0)).length()
  from_middle - 9.2 - smoothstep(20, 2, at.x) * 9 + (noise(at * 0.14) - 0.5) * 3.5
}

// A strip of land with round ends.
fn ridge(at: Vec2, from: Vec2, to: Vec2, radius: F32) -> F32 {
  along = saturate((at - from).dot(to - from) / (to - from).length_squared())
  radius - (at - from.mix(to, along)).length()
}

fn smooth_max(a: F32, b: F32) -> F32 { max(a, b) + saturate(1 - abs(a - b) / 4).powi(2) }

// Noise at three scales, from 0.0 to 1.0. Each is turned, which hides the noise's grid.
pub fn lumps(at: Vec2) -> F32 {
  noise(at.rotate(vec2(0.8, 0.6))) * 0.57
    + noise(at.rotate(vec2(0.9, 2.1))) * 0.29
    + noise(at.rotate(vec2(-4.6, 2.3))) * 0.14
}

// How far a point is inside the ice edge. `drift` is different each winter, and moves the noise.
pub fn inside_pack(at: Vec2, drift: Vec2) -> F32 {
  at.x - 15.5 + smoothstep(7, 22, abs(at.y - 20)) * 8 + (lumps((at + drift) * 0.25) - 0.5) * 4
}

// Where floes have been pressed together into ridges, from 0.0 to 1.0.
pub fn pressure(at: Vec2, drift: Vec2) -> F32 {
  from_crest = abs(lumps((at + drift) * 0.075) - 0.5)
  smoothstep(0.045, 0.012, from_crest) * smoothstep(0.35, 0.55, noise((at - drift) * 0.11))
    * smoothstep(19, 25, at.x)
}

// The thickness of untouched ice. It's thin at the edge, and thickest deep in the gulf.
pub fn pack_centimeters(at: Vec2, drift: Vec2) -> F32 {
  level = mix(54, 72, saturate((at.x - 15) / 45)) + noise((at + drift) * 0.13) * 18
  saturate(inside_pack(at, drift) / 4) * level + pressure(at, drift) * 90
}
