// The buttons in the corner, and the keys that do the same things.
import icons { Icon }
import widgets/shortcuts { Command }
import widgets/tooltips
import ./chimes
import ./help { Help }
import ./session
import ./timetable { Timetable }

type Action = pause | change_pace | pin | edit_routes | toggle_sound | explain

const commands: List<Command<Action>> = [
  Command { id: Action.pause, label: "Pause or play", keys: "p" },
  Command { id: Action.change_pace, label: "Change the speed", keys: "s" },
  Command { id: Action.pin, label: "Pin a bag, or let them all go", keys: "b" },
  Command { id: Action.edit_routes, label: "Change the routes", keys: "r" },
  Command { id: Action.toggle_sound, label: "Turn the chimes on or off", keys: "m" },
  Command { id: Action.explain, label: "How it works", keys: "?" },
]

var listener = shortcuts.Listener()
var shows_help = false
var shows_routes = false

pub fn press(event: KeyEvent) {
  if @listener.press(event, commands) is some(action) and not event.repeat { run(action) }
}

fn run(chosen: Action) {
  match chosen {
    :pause => session.toggle_pause()
    :change_pace => session.change_pace()
    :pin => session.toggle_pin()
    :edit_routes => @shows_routes = true
    :toggle_sound => chimes.toggle()
    :explain => @shows_help = true
  }
}

pub view Toolbar() {
  live has_pins = not session.world.holds.pinned.is_empty()

  <div class="toolbar" role="group" aria-label="Controls">
    <Tool does={:pause} label={if session.is_paused { "Play" } else { "Pause" }}>
      if session.is_paused { <Icon name={icons.play}/> } else { <Icon name={icons.pause}/> }
    </Tool>
    <Tool does={:change_pace} label="Speed {session.pace.label}">{session.pace.label}</Tool>
    <Tool does={:pin} label={if @has_pins { "Let the bags go" } else { "Pin a bag" }}>
      if @has_pins { <Icon name={icons.pin_off}/> } else { <Icon name={icons.pin}/> }
    </Tool>
    <Tool does={:edit_routes} label="Change the routes"><Icon name={icons.route}/></Tool>
    <Tool
      does={:toggle_sound}
      label={if chimes.is_on { "Turn the chimes off" } else { "Turn the chimes on" }}
    >
      if chimes.is_on { <Icon name={icons.volume_2}/> } else { <Icon name={icons.volume_x}/> }
    </Tool>
    <Tool does={:explain} label="How it works"><Icon name={icons.circle_question_mark}/></Tool>
  </div>
  <tooltips.Tooltips/>
  if @shows_routes { <Timetable on.close={@shows_routes = false}/> }
  if @shows_help {
    <Help on.close={@shows_help = false}><shortcuts.Sheet commands={commands}/></Help>
  }
}

view Tool(does: Action, label: Str, children: view()) {
  keys = commands.first_where(command => command.id == does)?.keys.upper_ascii()

  <button
    class="ghost icon"
    aria-label={label}
    data-tip={label}
    data-tip-keys={keys}
    on.click={run(does)}
  >
    children()
  </button>
}
