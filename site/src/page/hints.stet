// A hint's ring, and its label, which style.css keeps in the window and between the bars.
import icons { Icon }
import page
import shading { Vec2, vec2 }
import ../play/advice { Hint }
import ./session

// How much room a label of one line needs above its ring, in pixels.
const headroom: F32 = 35

pub view HintFlag(hint: Hint) {
  // The bars are measured, since they grow when their words wrap.
  var top: F32 = 0
  var bottom: F32 = session.viewport.window.y

  task watch_top_bar {
    await page.watch_rect(".bar.top", box => if box is some(bar) { @top = F32(bar.y + bar.height) })
  }

  task watch_bottom_bar {
    await page.watch_rect(".bar.bottom", box => if box is some(bar) { @bottom = F32(bar.y) })
  }

  live at = session.viewport.to_window(hint.spot.place(session.game))
  live radius = hint.spot.radius() * session.viewport.scale

  // How far the ring's middle is beyond the nearest point that's in view.
  live beyond = @at - @at.max(vec2(0, @top)).min(vec2(session.viewport.window.x, @bottom))
  live is_away = @beyond != Vec2.zero()

  <div
    class="hint"
    class.on-top={session.pointed != hint.spot}
    class.away={@is_away}
    class.under={@at.y - @top < min(@radius + headroom, @bottom - @at.y)}
    style.--x="{@at.x}px"
    style.--y="{@at.y}px"
    style.--ring="{@radius}px"
    style.--top="{@top}px"
    style.--bottom="{@bottom}px"
  >
    <span>
      {hint.label}
      if @is_away { <Arrow way={@beyond}/> }
    </span>
  </div>
}

view Arrow(way: Vec2) {
  <i role="img" aria-label="The ring is {in_words(way)}" style.rotate="{way.y.atan2(way.x)}rad">
    <Icon name={icons.arrow_right}/>
  </i>
}

fn in_words(way: Vec2) -> Text {
  var words = List<Text>()
  if way.y != 0 {
    words.push(if way.y < 0 { "above" } else { "below" })
  }

  if way.x != 0 {
    words.push(if way.x < 0 { "to the left" } else { "to the right" })
  }

  words.join(" and ")
}
