// Snowy spruces. They're drawn from the side, as on a picture map.
import shading { Quad, Rgba, Vec2, abs, fract, rgb, smoothstep, vec2 }
import ../play/terrain
import ./ground { snow }
import ./palette
import ./shapes { Figure, Paint, scatter }
import ./sky { Sky }
import ./towns

const spacing: F32 = 0.55
const needles = rgb(0.012, 0.075, 0.075)

pub data Tree { foot: Vec2, height: F32, frost: F32 }

// They come in rows from the north, so that near trees hide far ones.
pub fn trees() -> List<Tree> {
  var found = List<Tree>()
  for row in -22..96 {
    for column in 10..146 {
      plot = vec2(F32(column), F32(row))
      (foot, luck) = ((plot + scatter(plot)) * spacing, scatter(plot + 19))
      if luck.x < density(foot) {
        found.push(Tree { foot, height: 0.65 + luck.y * 0.5, frost: fract(luck.x * 31) })
      }
    }
  }

  found.sorted_by(tree => tree.foot.y)
}

// The forest stands back from the shore and the towns, and gives out on the fells far inland.
fn density(at: Vec2) -> F32 {
  inland = terrain.inland(at - vec2(0, 0.3))
  if inland < 0.5 or towns.quays.any(quay => (quay - at).length() < 2.7) { return 0 }
  smoothstep(0.34, 0.62, terrain.lumps(at * 0.23 + 40)) * smoothstep(15, 8, inland)
}

pub Tree is Figure {
  fn quad(self) -> Quad {
    Quad.rectangle(@foot - vec2(0, 0.22) * @height, vec2(1.3, 1.7) * @height, 0)
  }

  fn color_at(self, at: Vec2, sky: Sky) -> Rgba {
    offset = (at - @foot) / @height
    var paint = Paint { pixel: sky.pixel / @height }
    shade = vec2(offset.cross(sky.sunward), -offset.dot(sky.sunward) * 5 / sky.shadow_length)
    paint.add(outline(shade), palette.shadow, opacity: 0.26)

    // Snow lies along the top of each tier of branches.
    up = -offset.y
    tier = fract(up * 3.2 + abs(offset.x) * 1.5)
    sunny = smoothstep(-0.08, 0.08, offset.x * sky.sunward.x)
    color = (needles * (0.7 + sunny)).mix(
      snow,
      smoothstep(0.5, 0.9, tier) * (0.08 + @frost * 0.4) * (0.5 + sunny * 0.5),
    )
    paint.add(outline(vec2(offset.x, up)), color)
    paint.light(sky.ambient + sky.sunlight)
    paint.color
  }
}

// The tree is 1.0 high, with y running up from its foot.
fn outline(at: Vec2) -> F32 {
  max(abs(at.x) - (1 - at.y) * (0.3 - fract(at.y * 3.2) * 0.1), abs(at.y - 0.5) - 0.5)
}
