// The page: it moves the game on, and draws it on each frame.
import browser
import gpu
import graphics
import extra/zoomable/buttons
import widgets/tooltips
import ./dialogs
import ./hail
import ./helm
import ./keys
import ./labels
import ./panels
import ./scene/rings { Ring }
import ./scene/scene { Scene }
import ./scene/sky { Sky }
import ./session
import ./viewport { most_zoom }

var screen: HTMLCanvasElement? = none
var has_gpu: Bool? = none

// A browser may take its GPU away, as after a long sleep, and then have none for a while.
task find_gpu {
  loop {
    @has_gpu = await gpu.start()
    if @has_gpu == true {
      await gpu.lost()
      @has_gpu = none
    }

    await sleep(2s)
  }
}

task play {
  run while @has_gpu == true and @screen is some(canvas)

  var picture = Scene(), seconds = 0.0
  var last_frame = await Window.next_frame()
  loop {
    now = await Window.next_frame()

    // A hidden tab gets no frames, so the gap is limited.
    elapsed = min((now - last_frame) / 1000.0, 0.25)
    seconds += elapsed
    session.advance(elapsed)
    last_frame = now

    graphics.resize_to_display(canvas, most_pixels: 3_000_000)
    helm.resize(F64(canvas.client_width), F64(canvas.client_height))
    camera = helm.viewport.camera()
    sky = Sky(
      camera,
      camera.size.y / F32(max(canvas.height, 1)),
      F32(seconds),
      F32(session.minutes),
    )
    picture.draw(canvas, session.game, session.poses, rings_to_draw(sky), sky)
  }
}

fn rings_to_draw(sky: Sky) -> List<Ring> {
  if session.draft is some(draft) {
    return rings.of_lanes(draft.outcome, session.poses, session.chosen, sky)
      + rings.of_followers(draft, session.poses)
  }

  lanes = rings.of_lanes(session.game, session.poses, session.chosen, sky)
  id = hail.freighter else return lanes
  lanes + rings.of_freighter(session.game, id, session.poses[id], sky)
}

view Page() {
  <main
    class="dark"
    on.keydown={keys.press(event)}
    on.pointerup={helm.lift(event)}
    on.pointercancel={helm.cancel(event)}
  >
    <canvas
      role="img"
      aria-label="A frozen gulf with twelve ports. Drag from an icebreaker to draw its lane."
      class.can-grab={helm.can_grab}
      on.mount={@screen = element}
      on.pointerdown={helm.press(event)}
      on.pointermove={helm.move(event)}
      on.click={helm.click(event)}
      on.wheel.prevent={helm.turn_wheel(event)}
    ></canvas>
    <div
      class="controls"
      on.pointerdown={helm.press_a_control(event)}
      on.pointermove={helm.move_on_a_control(event)}
    >
      <labels.Labels/>
      <panels.Log/>
      <panels.Bridge/>
      <buttons.Buttons
        can_zoom_in={helm.viewport.zoom.scale < most_zoom}
        can_zoom_out={helm.viewport.zoom.scale > 1.0}
        on.zoom={helm.zoom_by(value)}
      />
    </div>
    if @has_gpu == false {
      <p class="advice">"This page needs WebGPU."</p>
    } else {
      <panels.Advice/>
    }
    <dialogs.Dialogs/>
    <tooltips.Tooltips/>
  </main>
}
