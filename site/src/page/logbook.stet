// The logbook, over the whole window. It's given the world to read, and has no way to change it.
import browser
import icons { Icon }
import widgets/dialog
import widgets/shortcuts { Command }
import ../rules/card { CardId }
import ../world/reading { Reading }
import ../world/world { World }
import ./entry { Entry }
import ./lines { Key, Lines, Shapes }
import ./words

pub type Action = skip(Int) | toggle_compare | close | scroll(windows: F64)

pub const commands: List<Command<Action>> = [
  Command { id: Action.skip(1), label: "Choose the next card", keys: "n" },
  Command { id: Action.skip(-1), label: "Choose the one before", keys: "shift+n" },
  Command { id: Action.toggle_compare, label: "Turn Compare on or off", keys: "c" },
  Command { id: Action.scroll(-0.25), label: "Scroll back", keys: "left" },
  Command { id: Action.scroll(0.25), label: "Scroll on", keys: "right" },
  Command { id: Action.scroll(-1e6), label: "Scroll to the beginning", keys: "home" },
  Command { id: Action.scroll(1e6), label: "Scroll to the end", keys: "end" },
  Command { id: Action.close, label: "Close the logbook", keys: "l" },
]

pub view LogbookDialog(world: World, start: Reading, on.verdict, on.close) {
  var reading = start
  var listener = shortcuts.Listener()

  // The columns change their width with the window.
  task keep_in_view {
    loop {
      lines.show_chosen()
      await Window.wait_for(["resize"])
    }
  }

  fn choose(id: CardId) {
    @reading.choose(world.logbook, id)
    report_verdict()
  }

  fn skip(steps: Int) {
    @reading.skip(world.logbook, steps)
    lines.show_chosen()
    report_verdict()
  }

  fn report_verdict() {
    if @reading.second() is not none { on.verdict() }
  }

  fn toggle_compare() {
    had_second = @reading.second() is not none
    @reading.toggle_compare()
    if had_second { lines.show_chosen() }
  }

  // A key that's held down goes on stepping or scrolling, but switches nothing again.
  fn press(event: KeyEvent) {
    match @listener.press(event, commands) else return {
      :skip(steps) => skip(steps)
      :scroll(windows) => lines.scroll(windows)
      _ if event.repeat => return
      :toggle_compare => toggle_compare()
      :close => on.close()
    }
  }

  <dialog.Dialog
    aria-label="Logbook"
    class="logbook"
    on.close={on.close()}
    on.keydown={press(event)}
  >
    <header>
      <h2>"Logbook"</h2>
      <p class="span">{words.span(world.logbook.cards)}</p>
      <label>
        <input
          type="checkbox"
          role="switch"
          checked={@reading.anchor is not none}
          on.change={toggle_compare()}
        />
        "Compare"
      </label>
      <button class="ghost icon" aria-label="Close the logbook" on.click={on.close()}>
        <Icon name={icons.x}/>
      </button>
    </header>
    <Lines logbook={world.logbook} reading={@reading} on.choose={choose(value)}/>
    <div class="legend">
      <div class="against">
        if @reading.anchor is some(anchor) { <b>"{words.title(anchor.id)}:"</b> }
        <Key logbook={world.logbook} card={@reading.leading()}/>
      </div>
      <Shapes/>
    </div>
    <Entry world={world} reading={@reading}/>
  </dialog.Dialog>
}
