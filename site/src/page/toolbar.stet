// The buttons in the corner, and the keys that do what they and the pointer do.
import icons { Icon }
import shading { Vec2, vec2 }
import widgets/shortcuts { Command }
import widgets/tooltips
import ../livery
import ../rules/clubs { Club, all_clubs }
import ./chimes
import ./dialogs
import ./session

pub type Action =
  | pause
  | change_pace
  | pin
  | edit_routes
  | open_logbook
  | toggle_sound
  | explain
  | skip_spotlight(Int)
  | pin_in_spotlight
  | deliver_in_spotlight
  | push_squall(Vec2)
  | greet(Club)

pub const commands: List<Command<Action>> = [
  Command { id: Action.pause, label: "Pause or play", keys: "p" },
  Command { id: Action.change_pace, label: "Change the speed", keys: "s" },
  Command { id: Action.pin, label: "Pin a bag, or let them all go", keys: "b" },
  Command { id: Action.edit_routes, label: "Change the routes", keys: "r" },
  Command { id: Action.open_logbook, label: "Open the logbook", keys: "l" },
  Command { id: Action.toggle_sound, label: "Turn the chimes on or off", keys: "m" },
  Command { id: Action.explain, label: "How it works", keys: "?" },
  Command { id: Action.skip_spotlight(1), label: "Read the next card or bag", keys: "n" },
  Command { id: Action.skip_spotlight(-1), label: "Read the one before", keys: "shift+n" },
  Command { id: Action.pin_in_spotlight, label: "Pin that bag, or let it go", keys: "h" },
  Command { id: Action.deliver_in_spotlight, label: "Deliver that bag", keys: "d" },
  Command { id: Action.push_squall(vec2(-1, 0)), label: "Push the squall left", keys: "left" },
  Command { id: Action.push_squall(vec2(1, 0)), label: "Push the squall right", keys: "right" },
  Command { id: Action.push_squall(vec2(0, -1)), label: "Push the squall up", keys: "up" },
  Command { id: Action.push_squall(vec2(0, 1)), label: "Push the squall down", keys: "down" },
]
  + all_clubs.map(club => Command {
    id: Action.greet(club),
    label: "Have {livery.name(club)} write",
    keys: "{club + 1}",
  })

var listener = shortcuts.Listener()

// A key that's held down acts once, unless it's pushing the squall.
pub fn press(event: KeyEvent) {
  if dialogs.is_logbook_open { return }
  chosen = @listener.press(event, commands) else return
  if not event.repeat or chosen is :push_squall(_) { run(chosen) }
}

fn run(chosen: Action) {
  match chosen {
    :pause => session.toggle_pause()
    :change_pace => session.change_pace()
    :pin => session.toggle_pin()
    :edit_routes => dialogs.open(:routes)
    :open_logbook => session.open_logbook()
    :toggle_sound => chimes.toggle()
    :explain => dialogs.open(:help)
    :skip_spotlight(steps) => session.skip_spotlight(steps)
    :pin_in_spotlight => session.toggle_pin_in_spotlight()
    :deliver_in_spotlight => session.deliver_in_spotlight()
    :push_squall(toward) => session.push_squall(toward)
    :greet(club) => session.greet(club)
  }
}

pub view Toolbar() {
  live has_pins = not session.world.holds.pinned.is_empty()

  <div class="toolbar" role="group" aria-label="Controls">
    <Tool does={:pause} label={if session.is_paused { "Play" } else { "Pause" }}>
      if session.is_paused { <Icon name={icons.play}/> } else { <Icon name={icons.pause}/> }
    </Tool>
    <Tool does={:change_pace} label="Speed {session.pace.label}">{session.pace.label}</Tool>
    <Tool does={:pin} label={if @has_pins { "Let the bags go" } else { "Pin a bag" }}>
      if @has_pins { <Icon name={icons.pin_off}/> } else { <Icon name={icons.pin}/> }
    </Tool>
    <Tool does={:edit_routes} label="Change the routes"><Icon name={icons.route}/></Tool>
    <Tool does={:open_logbook} label="Open the logbook"><Icon name={icons.book_open}/></Tool>
    <Tool
      does={:toggle_sound}
      label={if chimes.is_on { "Turn the chimes off" } else { "Turn the chimes on" }}
    >
      if chimes.is_on { <Icon name={icons.volume_2}/> } else { <Icon name={icons.volume_x}/> }
    </Tool>
    <Tool does={:explain} label="How it works"><Icon name={icons.circle_question_mark}/></Tool>
  </div>
  <tooltips.Tooltips/>
}

view Tool(does: Action, label: Str, children: view()) {
  keys = commands.first_where(command => command.id == does)?.keys.upper_ascii()

  <button
    class="ghost icon"
    aria-label={label}
    data-tip={label}
    data-tip-keys={keys}
    on.click={run(does)}
  >
    children()
  </button>
}
