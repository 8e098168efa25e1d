// The page: it steps the game 60 times a second, and draws it on each frame.
import browser
import gpu
import graphics
import shading { vec2 }
import ./draw/scene { Scene }
import ./page/session
import ./play/viewport { Viewport }

const tick_seconds = 1.0 / 60.0

var screen: HTMLCanvasElement? = none
var has_gpu: Bool? = none

// A browser may take its GPU away, as after a long sleep, and then have none for a while.
task find_gpu {
  loop {
    @has_gpu = await gpu.start()
    if @has_gpu == true {
      await gpu.lost()
      @has_gpu = none
    }

    await sleep(2s)
  }
}

task play {
  run while @has_gpu == true and @screen is some(canvas)

  scene = Scene(session.game)
  var last_frame = await Window.next_frame(), unspent = tick_seconds / 4.0
  loop {
    now = await Window.next_frame()

    // Ticks are all the same length. A hidden tab gets no frames, so the gap is limited.
    unspent = min(unspent + (now - last_frame) / 1000.0, 4.25 * tick_seconds)
    last_frame = now
    while unspent >= tick_seconds {
      session.tick()
      unspent -= tick_seconds
    }

    graphics.resize_to_display(canvas)
    (width, height) = Window.size()
    viewport = Viewport.fitting(session.game.survey.garden.size, vec2(F32(width), F32(height)))
    scene.draw(canvas, session.game, viewport.camera())
  }
}

view Page() {
  <main>
    <canvas
      role="img"
      aria-label="A garden where tracks carry ribbons of beads from spools, over narrow bridges, to looms."
      on.mount={@screen = element}
    ></canvas>
    if @has_gpu == false { <p>"This page needs WebGPU."</p> }
  </main>
}
