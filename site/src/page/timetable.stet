// Every route that there could be, to open, close and slow without a pointer.
import widgets/dialog
import ../livery
import ../rules/clubs { club_count }
import ../rules/routes { Pair, longest_delay, shortest_delay }
import ./labels { InLivery }
import ./message { Message }
import ./session

pub view Timetable(on.close) {
  <dialog.Sheet side={:right} aria-label="Routes" class="timetable" on.close={on.close()}>
    <h2>"Routes"</h2>
    <ul>
      for low in 0..club_count {
        for high in low + 1..club_count {
          <RouteRow ends={Pair { low, high }}/>
        }
      }
    </ul>
    <Message/>
    <footer><button on.click={on.close()}>"Done"</button></footer>
  </dialog.Sheet>
}

view RouteRow(ends: Pair) {
  live name = "{livery.name(ends.low)} and {livery.name(ends.high)}"
  live is_open = session.world.network.is_open(ends)
  live seconds = (session.world.network.route(ends)?.delay() else 0).round().to_int_clamped(0, 99)

  <li>
    <label>
      <input
        type="checkbox"
        aria-label={@name}
        checked={@is_open}
        on.change={session.toggle_route(ends)}
      />
      <span>
        <InLivery club={ends.low}>{livery.name(ends.low)}</InLivery>
        " – "
        <InLivery club={ends.high}>{livery.name(ends.high)}</InLivery>
      </span>
    </label>
    if @is_open {
      <input
        type="range"
        aria-label="Delay between {@name}"
        min={shortest_delay}
        max={longest_delay}
        value={@seconds}
        on.input={session.set_delay(ends, F32(value))}
      />
      <span class="number">"{@seconds} s"</span>
    }
  </li>
}
