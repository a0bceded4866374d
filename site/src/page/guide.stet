// Things for a learner to try, which are ticked off as they're done. A passing message takes their
// place.
import icons { Icon }
import ../world/hand { Deed }
import ./message { Message }
import ./session
import ./type_size

table Suggestion | deed: Deed       | words: Str {
  hold           | :held_bag        | "Hold a bag back, or tap to pin it"
  stretch        | :stretched_route | "Pull a buoy to slow its route"
  draw           | :opened_route    | "Drag from club to club for a new route"
  storm          | :moved_squall    | "Drag the squall over a busy route"
  compare        | :compared_cards  | "Compare two cards in the logbook"
}

pub view Guide() {
  <aside
    class="guide"
    class.brief={not session.layout.wording.has_every_suggestion}
    class.upright={session.layout.chart.is_upright}
    style.font-size="{type_size.guide(session.layout)}px"
    aria-label="Things to try"
  >
    if message.is_in_guide {
      <Message/>
    } else {
      <ul>
        for suggestion in Suggestion.all {
          is_done = session.deeds.has(suggestion.deed)
          <li class.done={is_done}>
            if is_done { <Icon name={icons.circle_check}/> } else { <Icon name={icons.circle}/> }
            {suggestion.words}
          </li>
        }
      </ul>
    }
    <p class="record">
      "Longest cascade: " <b>{session.world.longest_cascade.with_noun("card", "cards")}</b>
    </p>
    <p class="backlog" role="status">
      if session.world.is_backed_up() {
        "A mailbox is full. Nobody will write until its missing bag lands."
      }
    </p>
  </aside>
}
