// The page: it moves the game on, and draws it on each frame.
import browser
import gpu
import graphics

import ./scene/scene { Scene }
import ./scene/sky { Sky }
import ./session
import ./viewport { Viewport }

var screen: HTMLCanvasElement? = none
var has_gpu: Bool? = none

// A browser may take its GPU away, as after a long sleep, and then have none for a while.
task find_gpu {
  loop {
    @has_gpu = await gpu.start()
    if @has_gpu == true {
      await gpu.lost()
      @has_gpu = none
    }

    await sleep(2s)
  }
}

task play {
  run while @has_gpu == true and @screen is some(canvas)

  var picture = Scene(), seconds = 0.0
  var last_frame = await Window.next_frame()
  loop {
    now = await Window.next_frame()

    // A hidden tab gets no frames, so the gap is limited.
    elapsed = min((now - last_frame) / 1000.0, 0.25)
    seconds += elapsed
    session.advance(elapsed)
    last_frame = now

    graphics.resize_to_display(canvas, most_pixels: 3_000_000)
    camera =
      Viewport { width: F64(canvas.client_width), height: F64(canvas.client_height) }.camera()
    pixel = camera.size.y / F32(max(canvas.height, 1))
    picture.draw(
      canvas,
      session.game,
      session.poses,
      Sky(camera, pixel, F32(seconds), F32(session.minutes)),
    )
  }
}

view Page() {
  <main>
    <canvas
      role="img"
      aria-label="A frozen gulf with twelve ports."
      on.mount={@screen = element}
    ></canvas>
    if @has_gpu == false { <p>"This page needs WebGPU."</p> }
  </main>
}
