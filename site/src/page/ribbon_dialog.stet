// The dialog in which a spool's ribbon is chosen or painted. Each change is sent at once.
// Cloth moves off to the right as it's woven, so here too a pattern's first column is on the right.
import ../play/spots
import ../rules/beads { Color, RibbonId }
import ../rules/patterns { Motif, Pattern, cloth_width }
import ./double_click { GuardedDialog, PressArea }
import ./progress
import ./session

pub view RibbonDialog(ribbon: RibbonId) {
  live pattern = session.game.mill.spools[ribbon].pattern
  live chosen = session.chosen_painting(ribbon)
  live is_running = session.game.mill.spools[ribbon].is_running

  <GuardedDialog class="ribbon" aria-label="Choose a ribbon" on.close={session.close_ribbon()}>
    <header>
      <h2>"The ribbon of {spots.shapes[ribbon]} beads"</h2>
      <div class="sending">
        <label>
          <input
            type="checkbox"
            role="switch"
            aria-describedby="stopping"
            checked={@is_running}
            on.change={session.set_running(ribbon, checked)}
          />
          "Sending"
        </label>
        <p id="stopping" class="muted">"Stopping holds back stars."</p>
      </div>
      <button class="primary" on.click={session.close_ribbon()}>"Done"</button>
    </header>
    <div class="choices">
      <div class="motifs">
        for motif in Motif.all {
          <Choice
            title={motif.title}
            pattern={motif.pattern()}
            aria-pressed={@chosen is none and motif.pattern() == @pattern}
            on.click={session.send_motif(ribbon, motif)}
          />
        }
      </div>
      <Easel pattern={@pattern} on.paint={session.paint(ribbon, value)}/>
    </div>
    <div class="gallery" role="group" aria-label="Your paintings">
      if progress.paintings.is_empty() { <p class="muted">"What you paint is kept here."</p> }
      for index, painting in progress.paintings key index {
        <Choice
          title="Painting {index + 1}"
          pattern={painting.pattern}
          aria-pressed={@chosen == painting}
          on.click={session.send_painting(ribbon, painting)}
        />
      }
    </div>
    <footer>
      <p class="muted">"Changing a pattern starts free play, which earns no stars."</p>
      <button
        disabled={@chosen is none}
        on.click={if @chosen is some(painting) { progress.forget_painting(painting) }}
      >
        "Forget this painting"
      </button>
    </footer>
  </GuardedDialog>
}

view Choice(title: Str, pattern: Pattern, ...button) {
  <button class="plain motif" aria-label={title} ...>
    <Swatch pattern={pattern}/>
    <span>{title}</span>
  </button>
}

view Swatch(pattern: Pattern) {
  <svg viewBox="0 0 16 {cloth_width}" aria-hidden="true" shape-rendering="crispEdges">
    for bead in 0..16 * cloth_width {
      <rect
        class="bead-{patterns.color_of(pattern, bead).name}"
        x={15 - bead / cloth_width}
        y={bead % cloth_width}
        width="1"
        height="1"
      />
    }
  </svg>
}

// One repeat of the cloth, to paint on with the pointer or the keyboard.
view Easel(pattern: Pattern, on.paint: Pattern) {
  var brush = Color.red
  var is_painting = false
  live cloth = patterns.as_cloth(pattern)
  live columns = @cloth.size / cloth_width

  fn paint(bead: Int) {
    if @cloth[bead] == @brush { return }
    var painted = copy @cloth
    painted[bead] = @brush
    on.paint(painted)
  }

  fn paint_under(event: PointerEvent) {
    if not (@is_painting and 0 <= event.x <= event.width and 0 <= event.y <= event.height) {
      return
    }

    column = ((1 - event.x / event.width) * F64(@columns)).to_int_clamped(0, @columns - 1)
    row = (event.y / event.height * cloth_width).to_int_clamped(0, cloth_width - 1)
    paint(column * cloth_width + row)
  }

  <div class="easel">
    <div class="brushes" role="group" aria-label="Color to paint with">
      for color in Color.all {
        <button
          class="plain bead-{color.name}"
          aria-label={color.name}
          aria-pressed={@brush == color}
          on.click={@brush = color}
        ></button>
      }
    </div>
    <PressArea
      class="cloth"
      on.press={
        @is_painting = value.button == 0
        paint_under(value)
      }
      on.pointermove={paint_under(event)}
      on.pointerup={@is_painting = false}
      on.pointercancel={@is_painting = false}
    >
      for bead, color in @cloth key bead {
        <button
          class="plain bead-{color.name}"
          aria-label="Bead {bead + 1}, {color.name}"
          on.click={paint(bead)}
        ></button>
      }
    </PressArea>
    <p class="saving">
      "Folded, it takes "<strong>"{patterns.folded_percent(pattern)}%"</strong>" of the track."
    </p>
    <p class="muted">"Paint on it. The loom weaves downward, so upright lines make long runs."</p>
  </div>
}
