// The page: a canvas that the GPU draws the garden on, and the controls around it.
import browser
import gpu
import graphics
import widgets/tabs
import widgets/toasts
import widgets/tooltips
import ./draw/scene { Scene }
import ./page/bars { BottomBar, TopBar }
import ./page/commands
import ./page/double_click
import ./page/overlay { Overlay }
import ./page/pointer
import ./page/ribbon_dialog { RibbonDialog }
import ./page/session

var screen: HTMLCanvasElement? = none
var has_gpu: Bool? = none

// A browser may take its GPU away, as after a long sleep, and then have none for a while.
task find_gpu {
  loop {
    @has_gpu = await gpu.start()
    if @has_gpu == true {
      await gpu.lost()
      @has_gpu = none
    }

    await sleep(2s)
  }
}

task draw_frames {
  run while @has_gpu == true and @screen is some(canvas)
  restart on session.level

  scene = Scene(session.game)
  loop {
    _ = await Window.next_frame()
    graphics.resize_to_display(canvas)
    scene.draw(canvas, session.game, session.viewport.camera())
  }
}

view Page() {
  <main class="dark" on.keydown={commands.press(event)}>
    <TopBar/>
    <tabs.Panel id="gardens">
      <double_click.Opener>
        <Picture/>
        <Overlay/>
      </double_click.Opener>
    </tabs.Panel>
    if @has_gpu == false { <p class="panel no-gpu">"This page needs WebGPU."</p> }
    <BottomBar/>
    if session.open_ribbon is some(ribbon) { <RibbonDialog ribbon={ribbon}/> }
    if commands.shows_help { <commands.Help/> }
    <tooltips.Tooltips/>
    <toasts.ToastList/>
  </main>
}

// The overlay has a button for each thing that can be clicked here.
view Picture() {
  <div
    class="picture"
    class.pointing={session.pointed is not none}
    role="presentation"
    on.pointerdown={pointer.press(event)}
    on.pointermove={pointer.move(event)}
    on.pointerup={pointer.lift(event)}
    on.click={pointer.click(event)}
    on.pointercancel={pointer.cancel(event)}
    on.pointerleave={pointer.leave(event)}
    on.wheel={pointer.wheel(event)}
  >
    <canvas
      role="img"
      aria-label="A garden where tracks carry ribbons of beads from spools, over narrow bridges, to looms."
      on.mount={@screen = element}
    ></canvas>
  </div>
}
