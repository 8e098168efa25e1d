// What's drawn over the garden: each loom's rate, a button on each spot, for the keyboard, and a
// card about the one that's pointed at. The pointer goes through them to the canvas.
import shading { vec2 }
import ../play/advice
import ../play/spots { Spot }
import ../rules/beads { RibbonId }
import ./hints { HintFlag }
import ./session

pub view Overlay() {
  <div class="overlay">
    for ribbon in 0..session.game.mill.spools.size { <LoomRate ribbon={ribbon}/> }
    for index, spot in spots.all(session.game) key index { <Marker spot={spot}/> }
    if session.shows_hints
        and advice.hint(session.game, session.tool, session.earnings.hinted_prize()) is some(hint) {
      <HintFlag hint={hint}/>
    }
    if session.pointed is some(spot) { <SpotCard spot={spot}/> }
  </div>
}

// It stands in the corner between a loom's frame and its track.
view LoomRate(ribbon: RibbonId) {
  live at = session.viewport.to_window(session.game.loom_at(ribbon) + vec2(0.2, -2))
  live rate = session.game.loom_rate(ribbon)
  live is_short = session.game.is_short(ribbon)

  <p
    class="loom-rate"
    class.short={@is_short}
    role="img"
    aria-label="{@rate} {spots.shapes[ribbon]} beads a minute{if @is_short { ", short of the rosette" } else { "" }}"
    style.left="{@at.x}px"
    style.top="{@at.y}px"
  >
    if @is_short { <small>"▼"</small> }
    <b>"{@rate}"</b>
  </p>
}

view Marker(spot: Spot) {
  live at = session.viewport.to_window(spot.place(session.game))
  live size = spot.radius() * 2 * session.viewport.scale

  <button
    class="plain marker"
    class.pointed={session.pointed == spot}
    aria-label={spot.name(session.game)}
    style.left="{@at.x}px"
    style.top="{@at.y}px"
    style.width="{@size}px"
    on.focus={session.focus_on(spot)}
    on.blur={session.point_at(none)}
    on.click={session.use(spot)}
  ></button>
}

// The card goes on whichever side of its spot has more room.
view SpotCard(spot: Spot) {
  live at = session.viewport.to_window(spot.place(session.game))
  live card = spot.card(session.game)
  live is_low = @at.y > session.viewport.window.y / 2
  live gap = (spot.radius() + 1.4) * session.viewport.scale

  <aside
    class="panel spot-card"
    class.above={@is_low}
    style.--x="{@at.x}px"
    style.top="{if @is_low { @at.y - @gap } else { @at.y + @gap }}px"
  >
    <h2>{@card.title}</h2>
    for index, line in @card.lines key index { <p>{line}</p> }
    <p class="muted">{prompt(spot)}</p>
  </aside>
}

fn prompt(spot: Spot) -> Text {
  if spot is :merge(merge) {
    return "Click, and it {spots.conduct(session.game, merge, session.game.next_setting(merge))}."
  }

  :socket(socket) = spot else return "Click to choose its pattern."
  placed = session.game.press_in(socket)
  if placed == session.tool { return "Click to take it back." }
  if placed is none and session.game.presses_in_hand() == 0 { return "You have no press in hand." }
  if placed is none {
    "Click to {session.tool.name} here."
  } else {
    "Click to make it {session.tool.name} instead."
  }
}
