// The bars along the top and bottom of the window.
import icons { Icon }
import widgets/tabs
import ../garden/levels { Level }
import ../play/advice
import ../rules/ledger { Ledger }
import ../rules/press { Kind }
import ./chimes
import ./commands
import ./progress
import ./session

pub view TopBar() {
  <header class="bar top">
    <div class="panel">
      <h1><span class="blue">"Seven Blue,"</span>" Then "<span class="red">"Three Red"</span></h1>
      <tabs.Tabs
        id="gardens"
        aria-label="Gardens"
        items={Level.all}
        selected={session.level}
        on.select={if value != session.level { session.open(value) }}
      >
        view label(level) {
          {level.title}
          <span class="earned">
            {"★".repeat(progress.stars_in(level))}
            if progress.has_rosette(level) {
              <span class="rosette" role="img" aria-label="Rosette">
                <Icon name={icons.award}/>
              </span>
            }
          </span>
        }
      </tabs.Tabs>
    </div>
    <Gauge/>
  </header>
}

// The last minute's weaving, on a scale that's marked with the garden's goals.
view Gauge() {
  live rate = session.game.meter.beads_a_minute()
  live just_now = session.game.meter.rate_just_now()
  live goals = session.game.survey.garden.goals

  <div class="panel gauge">
    <div class="readings">
      <p class="rate"><strong>{@rate.with_commas()}</strong>" beads a minute"</p>
      <p class="just-now">"Rate just now: "<b>{@just_now.with_commas()}</b></p>
    </div>
    <div class="scale">
      <div class="level" style.width="{along_scale(@rate, @goals)}%"></div>
      for index, goal in @goals key index {
        <span
          class="goal"
          class.met={index < session.best}
          style.left="{along_scale(goal, @goals)}%"
          role="img"
          tabindex="0"
          aria-label="A star at {goal}"
          data-tip="{goal} beads a minute"
        >
          "★"
        </span>
      }
    </div>
  </div>
}

// A percentage. The first goal is always at 45 and the last at 90, so that the stars are spread
// out.
fn along_scale(rate: Int, goals: [Int; 3]) -> Int {
  (45 + (rate - goals[0]) * 45 / (goals[2] - goals[0])).clamp(2, 100)
}

pub view BottomBar() {
  <footer class="bar bottom">
    <Tools/>
    <div class="panel story">
      <p class="brief">
        {advice.line(session.game, session.level.brief, session.best, session.earnings)}
      </p>
      <Count/>
    </div>
    <div class="panel controls">
      <Control
        label="Hints"
        icon={icons.lightbulb}
        aria-pressed={session.shows_hints}
        on.click={session.toggle_hints()}
      />
      <Control
        label={if session.is_paused { "Play" } else { "Pause" }}
        icon={if session.is_paused { icons.play } else { icons.pause }}
        on.click={session.toggle_pause()}
      />
      <Control
        label="Fast forward"
        icon={icons.fast_forward}
        aria-pressed={session.is_fast}
        on.click={session.toggle_speed()}
      />
      <Control
        label="Sound"
        icon={if chimes.is_on { icons.volume_2 } else { icons.volume_x }}
        aria-pressed={chimes.is_on}
        on.click={chimes.toggle()}
      />
      <Control label="Start over" icon={icons.rotate_ccw} on.click={session.start_over()}/>
      <Control
        label="How to play"
        icon={icons.circle_question_mark}
        on.click={commands.open_help()}
      />
    </div>
  </footer>
}

view Tools() {
  live in_hand = session.game.presses_in_hand()

  <div class="panel tools">
    <Tool kind={:fold} label="Fold" icon={icons.fold_horizontal}/>
    <Tool kind={:unfold} label="Unfold" icon={icons.unfold_horizontal}/>
    <p class="hand"><strong>"{@in_hand}"</strong>" in hand"</p>
  </div>
}

view Tool(kind: Kind, label: Str, icon: icons.Drawing) {
  <button
    class="tool-{kind.name}"
    aria-pressed={session.tool == kind}
    on.click={session.pick_up(kind)}
  >
    <Icon name={icon}/>{label}
  </button>
}

view Control(label: Str, icon: icons.Drawing, ...button) {
  <button class="ghost icon" aria-label={label} data-tip={label} ...><Icon name={icon}/></button>
}

view Count() {
  live count = Ledger.of(session.game.mill.network)

  <p class="ledger">
    <b>{@count.sent.with_commas()}</b>" sent = "
    <b>{@count.loose.with_commas()}</b>" loose + "
    <b>{@count.folded.with_commas()}</b>" on tokens + "
    <b>{@count.woven.with_commas()}</b>" woven"
  </p>
}
