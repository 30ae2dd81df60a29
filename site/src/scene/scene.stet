// Draws a frame, from the sea up.
import browser
import gpu
import graphics as g
import shading { Camera2d, Vec2, black, rgba, transparent }
import ../play/fleet { breaker_count }
import ../play/game { Game }
import ./air
import ./channels { Stroke }
import ./forest { Tree }
import ./ground
import ./lamps { Lamp }
import ./rings { Ring }
import ./poses { Pose }
import ./shapes { Figure }
import ./ships
import ./sky { Sky }
import ./surface
import ./towns

// The ground as one camera sees it. `colors` has the open water in its alpha, and `relief` has the
// height in red and the land in green.
data Backdrop { camera: Camera2d, drift: Vec2, colors: g.Texture, relief: g.Texture }

// The strokes of the first `count` lanes that were finished in a winter.
data Seams { winter: Int, count: Int, strokes: gpu.Buffer<Stroke> }

// What's kept on the GPU from frame to frame. All of it can be made again from the game.
pub type Scene { backdrop: Backdrop? = none, seams: Seams, trees: gpu.Buffer<Tree> }

pub fn Scene.new() -> Scene {
  Scene {
    seams: Seams { winter: 0, count: 0, strokes: gpu.Buffer.of(List<Stroke>()) },
    trees: gpu.Buffer.of(forest.trees()),
  }
}

pub fn Scene.draw(
  edit self,
  canvas: HTMLCanvasElement,
  game: Game,
  poses: [Pose],
  rings: [Ring],
  sky: Sky,
) {
  var frame = g.Frame.new(canvas)
  Backdrop { colors, relief, .. } = @backdrop_for(frame, game.winter.drift(), sky)
  traces = @trace_channels(edit frame, game, sky)
  houses = towns.houses(game.cargo, harbor => game.is_dark(harbor))
  lamplight = gather_lamplight(edit frame, lamps.lit(poses, houses, sky), sky)
  puffs = air.smoke(poses, houses, sky)
    + air.snowfall(game.traffic.ice.weather.value, game.traffic.now, sky)
  frame.render_to_screen(black, (edit pass) => {
    pass.camera = sky.camera
    pass.fill(pixel => {
      at = pixel.position_2d()
      surface.light(surface.color_at(at, colors, relief, traces, sky), at, relief, lamplight, sky)
    })

    draw_all(edit pass, @trees, sky)
    draw_all(edit pass, gpu.Buffer.of(towns.blocks(game.cargo)), sky)
    draw_all(edit pass, gpu.Buffer.of(lamps.lighthouses), sky)
    draw_all(edit pass, gpu.Buffer.of(houses), sky)
    draw_all(edit pass, gpu.Buffer.of(rings), sky)
    draw_all(edit pass, gpu.Buffer.of(ships.sprites(game, poses)), sky)
    draw_all(edit pass, gpu.Buffer.of(puffs), sky)
  })
}

fn draw_all<T: Figure + Plain>(edit pass: g.RenderPass, figures: gpu.Buffer<T>, sky: Sky) {
  pass.draw_quads(
    figures,
    :premultiplied,
    figure => figure.quad(),
    (pixel, figure) => figure.color_at(pixel.position_2d(), sky),
  )
}

// Lamplight is soft, so half the pixels each way are enough.
fn gather_lamplight(edit frame: g.Frame, lit: [Lamp], sky: Sky) -> g.Texture {
  frame.render_to_texture(frame.width / 2 + 1, frame.height / 2 + 1, transparent, (edit pass) => {
    pass.camera = sky.camera
    pass.draw_quads(
      gpu.Buffer.of(lit),
      :add,
      lamp => lamp.quad(),
      (pixel, lamp) => lamp.light_at(pixel.position_2d(), sky),
    )
  })
}

fn Scene.trace_channels(edit self, edit frame: g.Frame, game: Game, sky: Sky) -> g.Texture {
  weather = game.traffic.ice.weather.value
  if (@seams.winter, @seams.count) != (game.winter.number, game.old_lanes.size) {
    strokes = game.old_lanes.flat_map(lane => channels.strokes_along(lane.value, weather))
    @seams = Seams {
      winter: game.winter.number,
      count: game.old_lanes.size,
      strokes: gpu.Buffer.of(strokes),
    }
  }

  fresh = game.traffic.vessels[..breaker_count].flat_map(
    breaker => channels.strokes_along(breaker.passage, weather)
  )
  frost = channels.frost_by(weather, sky.minutes)
  frame.render_to_texture(frame.width, frame.height, transparent, (edit pass) => {
    pass.camera = sky.camera
    trace_strokes(edit pass, @seams.strokes, sky.minutes, frost)
    trace_strokes(edit pass, gpu.Buffer.of(fresh), sky.minutes, frost)
  })
}

fn trace_strokes(edit pass: g.RenderPass, strokes: gpu.Buffer<Stroke>, minutes: F32, frost: F32) {
  pass.draw_quads(
    strokes,
    :max,
    stroke => stroke.quad(),
    (pixel, stroke) => stroke.trace(pixel.position_2d(), minutes, frost),
  )
}

fn Scene.backdrop_for(edit self, frame: g.Frame, drift: Vec2, sky: Sky) -> Backdrop {
  (colors, relief) = if @backdrop is some(last)
      and last.colors.width == frame.width
      and last.colors.height == frame.height {
    if last.camera == sky.camera and last.drift == drift { return last }
    (last.colors, last.relief)
  } else {
    (blank_texture(frame), blank_texture(frame))
  }

  g.redraw_textures([colors, relief], transparent, (edit pass) => {
    pass.camera = sky.camera
    pass.fill_with_output(:replace, pixel => {
      here = ground.ground_at(pixel.position_2d(), drift, sky.pixel)
      g.Output {
        color: here.color.with_alpha(here.water),
        second: rgba(here.height, here.land, 0, 1),
      }
    })
  })

  fresh = Backdrop { camera: sky.camera, drift, colors, relief }
  @backdrop = fresh
  fresh
}

fn blank_texture(frame: g.Frame) -> g.Texture {
  g.create_writable_texture(frame.width, frame.height)
}
