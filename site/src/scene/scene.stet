// Draws a frame, from the sea up.
import browser
import graphics as g
import shading { Camera2d, Vec2, black, rgba, transparent }
import ../play/game { Game }
import ./ground
import ./sky { Sky }
import ./surface

// The ground as one camera sees it. `colors` has the open water in its alpha, and `relief` has the
// height in red and the land in green.
data Backdrop { camera: Camera2d, drift: Vec2, colors: g.Texture, relief: g.Texture }

// What's kept on the GPU from frame to frame. All of it can be made again from the game.
pub type Scene { backdrop: Backdrop? = none }

pub fn Scene.new() -> Scene { Scene {} }

pub fn Scene.draw(edit self, canvas: HTMLCanvasElement, game: Game, sky: Sky) {
  var frame = g.Frame.new(canvas)
  Backdrop { colors, relief, .. } = @backdrop_for(frame, game.winter.drift(), sky)
  frame.render_to_screen(black, (edit pass) => {
    pass.camera = sky.camera
    pass.fill(pixel => {
      (at, color) = (pixel.position_2d(), colors.sample(pixel.uv))
      color.rgb().mix(surface.water_at(at, sky), color.a) * surface.daylight_at(at, relief, sky)
    })
  })
}

fn Scene.backdrop_for(edit self, frame: g.Frame, drift: Vec2, sky: Sky) -> Backdrop {
  (colors, relief) = if @backdrop is some(last)
      and last.colors.width == frame.width
      and last.colors.height == frame.height {
    if last.camera == sky.camera and last.drift == drift { return last }
    (last.colors, last.relief)
  } else {
    (blank_texture(frame), blank_texture(frame))
  }

  g.redraw_textures([colors, relief], transparent, (edit pass) => {
    pass.camera = sky.camera
    pass.fill_with_output(:replace, pixel => {
      here = ground.ground_at(pixel.position_2d(), drift, sky.pixel)
      g.Output {
        color: here.color.with_alpha(here.water),
        second: rgba(here.height, here.land, 0, 1),
      }
    })
  })

  fresh = Backdrop { camera: sky.camera, drift, colors, relief }
  @backdrop = fresh
  fresh
}

fn blank_texture(frame: g.Frame) -> g.Texture {
  g.create_writable_texture(frame.width, frame.height)
}
