// The lights that come on at dusk. They're added up in a texture, which then lights the ice.
import shading { Quad, Rgb, Rgba, Vec2, abs, direction, fract, rgb, saturate, smoothstep, vec2 }
import ../play/fleet { breaker_count }
import ./ground { snow }
import ./poses { Pose }
import ./shapes { Figure, Paint, box }
import ./sky { Sky }
import ./towns { House }

// A lamp with no `aim` shines all around.
pub data Lamp { at: Vec2, reach: F32, color: Rgb, aim: Vec2 = Vec2.zero() }

pub data Lighthouse { foot: Vec2 }

pub const lighthouses: List<Lighthouse> =
  [vec2(20.3, 13), vec2(49.6, 26.3), vec2(0.6, 17.6)].map(foot => Lighthouse { foot })

const lantern = vec2(0, -1.05)
const firelight = rgb(1, 0.5, 0.12)
const arc_light = rgb(1, 0.85, 0.5)

pub fn lit(poses: [Pose], houses: [House], sky: Sky) -> List<Lamp> {
  var found = houses
    .filter(house => house.is_lit)
    .map(house => Lamp { at: house.foot, reach: 2.4, color: firelight * 0.5 })
  for id, pose in poses {
    found.push(Lamp { at: pose.at, reach: 2.4, color: firelight * 0.45 })
    if id < breaker_count {
      found.push(Lamp {
        at: pose.at,
        reach: 8,
        color: arc_light * (1.7 * pose.way),
        aim: pose.heading,
      })
    }
  }

  for tower in lighthouses {
    aim = direction(sky.seconds * 0.45 + tower.foot.x)
    found.push(Lamp { at: tower.foot + lantern, reach: 11, color: arc_light * 0.6, aim })
  }

  found
}

pub fn Lamp.quad(self) -> Quad {
  if @aim == Vec2.zero() { return Quad.square(@at, @reach) }
  half = @aim * (@reach / 2)
  Quad { center: @at + half, across: half, down: half.perpendicular() * 0.75 }
}

pub fn Lamp.light_at(self, at: Vec2, sky: Sky) -> Rgba {
  offset = at - @at
  beam: F32 = if @aim == Vec2.zero() {
    1
  } else {
    smoothstep(0.945, 0.995, offset.normalize_or_zero().dot(@aim))
  }

  @color.with_alpha(saturate(1 - offset.length() / @reach).powi(2) * beam * sky.night)
}

pub Lighthouse is Figure {
  fn quad(self) -> Quad { Quad.square(@foot + lantern * 0.6, 0.8) }

  fn color_at(self, at: Vec2, sky: Sky) -> Rgba {
    (offset, red) = (at - @foot, rgb(0.55, 0.03, 0.02))
    var paint = Paint { pixel: sky.pixel }
    tower = box(offset - lantern * 0.45, vec2(0.2 + offset.y * 0.08, 0.48))
    paint.add(tower - 0.02, red * 0.3)
    paint.add(tower, if fract(offset.y * 2.1) < 0.5 { snow } else { red })
    paint.add(max(abs(offset.x) - offset.y - 1.32, offset.y + 1.13), red)
    paint.light(sky.on_deck())
    paint.add(box(offset - lantern, vec2(0.1, 0.08)), sky.window())
    paint.color
  }
}
