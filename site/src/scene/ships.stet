// The vessels, seen from above. Each is cut out of a quad, with x toward the bow.
import shading { Quad, Rgb, Rgba, Vec2, abs, floor, noise, rgb, saturate, smoothstep, vec2 }
import ../play/fleet
import ../play/game { Game }
import ../rules/passage { Hull }
import ./palette
import ./poses { Pose }
import ./shapes { Figure, Paint, box }
import ./sky { Sky }
import ./surface { deep_water }

const white_paint = rgb(0.92, 0.92, 0.88)
const deck = rgb(0.05, 0.06, 0.075)
const foam = rgb(0.55, 0.75, 0.85)

// `half_size` is half of the length and of the beam. A breaker has no holds.
pub data Sprite {
  at: Vec2,
  heading: Vec2,
  way: F32,
  half_size: Vec2,
  color: Rgb,
  holds: F32,
  crates: F32,
  crate_color: Rgb,
}

table half_size_of(hull: Hull) -> Vec2 {
  :light   => vec2(0.7, 0.215)
  :medium  => vec2(0.79, 0.25)
  :strong  => vec2(0.88, 0.285)
  :breaker => vec2(0.92, 0.37)
}

pub fn sprites(game: Game, poses: [Pose]) -> List<Sprite> {
  List.filled_by(poses.size, id => {
    hull = fleet.roster[id].hull
    crates = game.cargo.crates.filter(crate => crate.place == :aboard(id))
    Sprite {
      at: poses[id].at,
      heading: poses[id].heading,
      way: poses[id].way,
      half_size: half_size_of(hull),
      color: palette.vessels[id],
      holds: F32(fleet.capacity(hull)),
      crates: F32(crates.size),
      crate_color: crates.first().map(crate => palette.of_crate(crate)) else deck,
    }
  })
}

pub Sprite is Figure {
  // The quad reaches well astern, to have room for the wake.
  fn quad(self) -> Quad {
    Quad {
      center: @at - @heading * 0.6,
      across: @heading * 1.9,
      down: @heading.perpendicular() * 0.8,
    }
  }

  fn color_at(self, at: Vec2, sky: Sky) -> Rgba {
    aboard = @aboard(at)
    var paint = Paint { pixel: sky.pixel }

    // A hull shoulders aside whatever thin ice it's in, so there's always a little water around it.
    paint.add(@outline(aboard) - 0.05 - noise(at * 7) * 0.11, deep_water * 0.9)
    paint.add(-1, foam, opacity: @wake(aboard, at))
    paint.add(@outline(@aboard(at + sky.sunward * 0.14)), palette.shadow, opacity: 0.45)
    paint.add(@outline(aboard) - 0.025, @color * 0.15)
    paint.add(@outline(aboard), @color)
    if @holds == 0 {
      @paint_breaker(edit paint, aboard)
    } else {
      @paint_freighter(edit paint, aboard)
    }

    paint.light(sky.on_deck())

    bridge: F32 = if @holds == 0 { 0.3 } else { 0.38 - @half_size.x }
    paint.add(box(aboard - vec2(bridge, 0), vec2(0.022, @half_size.y * 0.6)), sky.window())
    paint.color
  }
}

fn Sprite.aboard(self, at: Vec2) -> Vec2 {
  vec2((at - @at).dot(@heading), @heading.cross(at - @at))
}

fn Sprite.outline(self, at: Vec2) -> F32 {
  bow = saturate(1 - (@half_size.x - at.x) / (@half_size.y * 2))
  stern = saturate(1 - (@half_size.x + at.x) / @half_size.y)
  side = abs(at.y) - @half_size.y * (1 - bow.powi(3) - stern.powi(3) * 0.45)
  max(side / (1 + bow * 0.6), abs(at.x) - @half_size.x)
}

// The foam is fixed to the water, so that the ship is seen to leave it behind.
fn Sprite.wake(self, aboard: Vec2, at: Vec2) -> F32 {
  astern = -aboard.x - @half_size.x
  spread = smoothstep(0.22 + astern * 0.16, 0.04, abs(aboard.y))
  spread * smoothstep(-0.3, 0, astern) * smoothstep(1.5, 0, astern) * (0.15 + noise(at * 9) * 0.5)
    * @way
}

// A freighter has its deckhouse aft, and a hatch for each crate that it can carry.
fn Sprite.paint_freighter(self, edit paint: Paint, at: Vec2) {
  (first_hatch, hatch_length) = (0.45 - @half_size.x, (@half_size.x * 2 - 0.78) / @holds)
  hatch = floor((at.x - first_hatch) / hatch_length).clamp(0, @holds - 1)
  on_hatch = at - vec2(first_hatch + (hatch + 0.5) * hatch_length, 0)
  rim = box(on_hatch, vec2(hatch_length * 0.5 + 0.01, @half_size.y - 0.075))
  paint.add(rim, deck)
  paint.add(rim + 0.028, if hatch < @crates { @crate_color } else { deck.mix(@color, 0.15) })
  paint.add(
    box(at - vec2(0.27 - @half_size.x, 0), vec2(0.15, @half_size.y - 0.04), rounding: 0.04),
    white_paint,
  )
  paint.add((at - vec2(0.22 - @half_size.x, 0)).length() - 0.06, deck)
}

// A breaker has a tall bridge forward, a funnel amidships, and a helicopter deck.
fn Sprite.paint_breaker(self, edit paint: Paint, at: Vec2) {
  paint.add(@outline(at) + 0.08, @color * 0.6)
  paint.add(abs((at - vec2(-0.58, 0)).length() - 0.15) - 0.016, white_paint)
  paint.add(box(at - vec2(0.03, 0), vec2(0.33, 0.21), rounding: 0.06), white_paint * 0.72)
  paint.add(box(at - vec2(0.22, 0), vec2(0.14, 0.3), rounding: 0.05), white_paint)
  paint.add(box(at - vec2(-0.11, 0), vec2(0.12, 0.1), rounding: 0.07), @color)
  paint.add(box(at - vec2(-0.11, 0), vec2(0.07, 0.05), rounding: 0.05), deck)
}
