// The buttons in the corner, and the keys that do the same things.
import icons { Icon }
import widgets/shortcuts { Command }
import widgets/tooltips
import ./session

type Action = pause | change_pace

const commands: List<Command<Action>> = [
  Command { id: Action.pause, label: "Pause or play", keys: "p" },
  Command { id: Action.change_pace, label: "Change the speed", keys: "s" },
]

var listener = shortcuts.Listener()

pub fn press(event: KeyEvent) {
  if @listener.press(event, commands) is some(action) { run(action) }
}

fn run(chosen: Action) {
  match chosen {
    :pause => session.toggle_pause()
    :change_pace => session.change_pace()
  }
}

pub view Toolbar() {
  live play_label = if session.is_paused { "Play" } else { "Pause" }

  <div class="toolbar" role="toolbar" aria-label="Controls">
    <button
      class="ghost icon"
      aria-label={@play_label}
      data-tip={@play_label}
      data-tip-keys="P"
      on.click={run(:pause)}
    >
      if session.is_paused { <Icon name={icons.play}/> } else { <Icon name={icons.pause}/> }
    </button>
    <button
      class="ghost icon"
      aria-label="Speed {session.pace.label}"
      data-tip="Speed"
      data-tip-keys="S"
      on.click={run(:change_pace)}
    >
      {session.pace.label}
    </button>
  </div>
  <tooltips.Tooltips/>
}
