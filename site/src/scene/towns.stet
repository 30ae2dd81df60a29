// The towns and their quays. A town's windows light up as its supplies come in, and go out when
// its stores do.
import shading { Quad, Rgb, Rgba, Vec2, abs, rgb, srgb, vec2 }
import ../play/chart { Site }
import ../play/terrain
import ../rules/cargo { Cargo, Harbor, outer_quay }
import ../rules/grid
import ./ground { snow }
import ./palette
import ./shapes { Figure, Paint, box, scatter }
import ./sky { Sky }

const most_houses = 9

const wall_colors: [Rgb; 5] = [
  srgb(0xa8352a), srgb(0xd9a43c), srgb(0xa8352a), srgb(0x3f6f8f), srgb(0x8a2b28),
]

const planks = rgb(0.075, 0.075, 0.09)

// Where each harbor meets its shore.
pub const quays: List<Vec2> = chart.harbors.map(site => landfall(site))

fn landfall(site: Site) -> Vec2 {
  var at = grid.center(site.cell)
  while terrain.inland(at) < 0 { at += site.shoreward * 0.05 }
  at
}

// A house is lit once its town has had `needs` crates, unless the town is dark.
pub data House { foot: Vec2, walls: Rgb, harbor: u8, needs: u8, is_lit: Bool = false }

const all_houses: List<House> = List
  .filled_by(chart.harbors.size, harbor => build_town(harbor))
  .flat_map(town => town)
  .sorted_by(house => house.foot.y)

// Tries places further and further from the quay, and builds wherever there's room.
fn build_town(harbor: Int) -> List<House> {
  var town = List<House>()
  for attempt in 0..400 {
    luck = scatter(vec2(F32(harbor), F32(attempt)))
    middle = quays[harbor] + (luck - 0.5) * (2.5 + F32(attempt) * 0.008)
    foot = middle + vec2(0, 0.3)
    is_free =
      town.all(house => (house.foot - foot).length() > 0.78) and from_quay(harbor, middle) > 0.38
    if town.size < most_houses and is_free and terrain.inland(middle) > 0.45 {
      town.push(House {
        foot,
        walls: wall_colors[attempt % 5],
        harbor: u8(harbor),
        needs: u8(town.size * 2),
      })
    }
  }

  town
}

pub fn houses(cargo: Cargo, is_dark: fn(Harbor) -> Bool) -> List<House> {
  delivered = List.filled_by(chart.harbors.size, harbor => cargo.count_at(:delivered(harbor)))
  all_houses.map(house => House {
    ..house,
    is_lit: delivered[house.harbor] >= house.needs and not is_dark(house.harbor),
  })
}

pub House is Figure {
  fn quad(self) -> Quad { Quad.square(@foot - vec2(0, 0.2), 0.65) }

  fn color_at(self, at: Vec2, sky: Sky) -> Rgba {
    offset = at - @foot
    gable = (abs(offset.x) * 0.85 - offset.y - 0.58) * 0.76
    var paint = Paint { pixel: sky.pixel }
    paint.add(
      box(offset + sky.sunward * 0.08, vec2(0.35, 0.12), rounding: 0.1),
      palette.shadow,
      opacity: 0.3,
    )
    paint.add(max(box(offset + vec2(0, 0.3), vec2(0.29, 0.3)), gable), @walls)
    paint.add(max(abs(gable) - 0.06, abs(offset.x) - 0.37), planks)
    paint.add(max(abs(gable - 0.055) - 0.04, abs(offset.x) - 0.38), snow * 1.05)
    paint.light(if @is_lit { sky.on_deck() } else { sky.ambient + sky.sunlight })

    glass = if @is_lit { sky.window().max(rgb(1, 0.75, 0.25)) } else { planks * 0.3 }
    paint.add(box(vec2(abs(offset.x) - 0.125, offset.y + 0.19), vec2(0.06, 0.07)), glass)
    paint.color
  }
}

// A quay or a crate. `along` is the direction of the shore.
pub data Block { at: Vec2, along: Vec2, half_size: Vec2, color: Rgb }

const crate_spacing: F32 = 0.27

// How many crates fit along a quay, and across it.
fn quay_size(harbor: Int) -> (Int, Int) {
  if harbor == outer_quay { (24, 8) } else { (8, 3) }
}

fn quay_block(harbor: Int) -> Block {
  (long, deep) = quay_size(harbor)
  half_size = vec2(F32(long), F32(deep)) * (crate_spacing / 2) + 0.1
  shoreward = chart.harbors[harbor].shoreward
  Block {
    at: quays[harbor] + shoreward * (0.55 - half_size.y),
    along: shoreward.perpendicular(),
    half_size,
    color: planks,
  }
}

fn from_quay(harbor: Int, at: Vec2) -> F32 { quay_block(harbor).outline(at) }

// Each quay, and every crate that isn't aboard a ship. Those that are waiting are stacked from the
// water's edge, and those that were delivered from the back.
pub fn blocks(cargo: Cargo) -> List<Block> {
  var found = List.filled_by(chart.harbors.size, harbor => quay_block(harbor))
  var waiting = List.filled(chart.harbors.size, 0), landed = List.filled(chart.harbors.size, 0)
  for crate in cargo.crates {
    match crate.place {
      :quay(harbor) => {
        found.push(crate_block(harbor, waiting[harbor], 1, palette.of_crate(crate)))
        waiting[harbor] += 1
      }
      :delivered(harbor) => {
        found.push(crate_block(harbor, landed[harbor], -1, palette.of_crate(crate)))
        landed[harbor] += 1
      }
      :aboard(_) => {}
    }
  }

  found
}

fn crate_block(harbor: Harbor, position: Int, side: F32, color: Rgb) -> Block {
  (quay, (long, deep)) = (quay_block(harbor), quay_size(harbor))
  offset = quay.along * (F32(position % long) - F32(long - 1) / 2)
    + chart.harbors[harbor].shoreward * (F32(position / long) - F32(deep - 1) / 2)
  Block {
    at: quay.at + offset * (crate_spacing * side),
    along: quay.along,
    half_size: vec2(0.105, 0.105),
    color,
  }
}

fn Block.outline(self, at: Vec2) -> F32 {
  box(vec2((at - @at).dot(@along), @along.cross(at - @at)), @half_size, rounding: 0.03)
}

pub Block is Figure {
  fn quad(self) -> Quad {
    Quad {
      center: @at,
      across: @along * (@half_size.x + 0.1),
      down: @along.perpendicular() * (@half_size.y + 0.1),
    }
  }

  fn color_at(self, at: Vec2, sky: Sky) -> Rgba {
    var paint = Paint { pixel: sky.pixel }
    paint.add(@outline(at), @color * 0.7)
    paint.add(@outline(at) + 0.03, @color)
    paint.light(sky.on_deck())
    paint.color
  }
}
