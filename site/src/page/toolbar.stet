// The buttons in the corner, and the keys that do the same things.
import icons { Icon }
import widgets/shortcuts { Command }
import widgets/tooltips
import ./help { Help }
import ./session

type Action = pause | change_pace | explain

const commands: List<Command<Action>> = [
  Command { id: Action.pause, label: "Pause or play", keys: "p" },
  Command { id: Action.change_pace, label: "Change the speed", keys: "s" },
  Command { id: Action.explain, label: "How it works", keys: "?" },
]

var listener = shortcuts.Listener()
var shows_help = false

pub fn press(event: KeyEvent) {
  if @listener.press(event, commands) is some(action) { run(action) }
}

fn run(chosen: Action) {
  match chosen {
    :pause => session.toggle_pause()
    :change_pace => session.change_pace()
    :explain => @shows_help = true
  }
}

pub view Toolbar() {
  <div class="toolbar" role="group" aria-label="Controls">
    <Tool does={:pause} label={if session.is_paused { "Play" } else { "Pause" }}>
      if session.is_paused { <Icon name={icons.play}/> } else { <Icon name={icons.pause}/> }
    </Tool>
    <Tool does={:change_pace} label="Speed {session.pace.label}">{session.pace.label}</Tool>
    <Tool does={:explain} label="How it works"><Icon name={icons.circle_question_mark}/></Tool>
  </div>
  <tooltips.Tooltips/>
  if @shows_help {
    <Help on.close={@shows_help = false}><shortcuts.Sheet commands={commands}/></Help>
  }
}

view Tool(does: Action, label: Str, children: view()) {
  keys = commands.first_where(command => command.id == does)?.keys.upper_ascii()

  <button
    class="ghost icon"
    aria-label={label}
    data-tip={label}
    data-tip-keys={keys}
    on.click={run(does)}
  >
    children()
  </button>
}
