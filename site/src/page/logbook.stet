// The logbook, over the whole window. It's given the world to read, and has no way to change it.
import browser
import icons { Icon }
import widgets/dialog
import widgets/shortcuts { Command }
import ../world/world { World }
import ./lines { Lines, Shapes }
import ./timeline { Timeline }
import ./words

pub type Action = close | scroll(windows: F64)

pub const commands: List<Command<Action>> = [
  Command { id: Action.scroll(-0.25), label: "Scroll back", keys: "left" },
  Command { id: Action.scroll(0.25), label: "Scroll on", keys: "right" },
  Command { id: Action.scroll(-1e6), label: "Scroll to the beginning", keys: "home" },
  Command { id: Action.scroll(1e6), label: "Scroll to the end", keys: "end" },
  Command { id: Action.close, label: "Close the logbook", keys: "l" },
]

pub view LogbookDialog(world: World, on.close) {
  live timeline = Timeline(world.logbook.marks)
  var listener = shortcuts.Listener()

  // A key that's held down goes on scrolling, but switches nothing again.
  fn press(event: KeyEvent) {
    match @listener.press(event, commands) else return {
      :scroll(windows) => lines.scroll(windows)
      _ if event.repeat => return
      :close => on.close()
    }
  }

  <dialog.Dialog
    aria-label="Logbook"
    class="logbook"
    on.close={on.close()}
    on.keydown={press(event)}
  >
    <header>
      <h2>"Logbook"</h2>
      <p class="span">{words.span(world.logbook.cards)}</p>
      <button class="ghost icon" aria-label="Close the logbook" on.click={on.close()}>
        <Icon name={icons.x}/>
      </button>
    </header>
    <Lines timeline={@timeline}/>
    <div class="legend"><Shapes/></div>
  </dialog.Dialog>
}
