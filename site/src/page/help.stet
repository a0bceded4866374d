// How the post works, for anyone who asks.
import widgets/dialog
import widgets/shortcuts
import ./logbook
import ./toolbar

pub view Help(on.close) {
  <dialog.Dialog aria-label="How it works" class="help" on.close={on.close()}>
    // Otherwise the button would get the focus, and a small window would scroll down to it.
    <h2 tabindex="-1" autofocus>"How it works"</h2>
    <p>
      "Six clubs play three games of four in a row, and send every move to all the others. "
      "The post goes by the fewest legs, however slow they are, so a reply can get there before the move that it answers."
    </p>
    <p>
      "Each club counts the cards that it has seen from every club, and those are the colored numbers under its name. "
      "It copies them onto each card that it writes. "
      "A mailbox opens a card only when its own counts have all caught up with the card’s. "
      "Until then the card orbits, with a seal for each count that’s short, and its move hangs on the board as a ring."
    </p>
    <p>
      "Computers keep messages in order in just this way. They call the counts a vector clock, and the rule causal delivery."
    </p>
    <h3>"Delivering by hand"</h3>
    <p>
      "Drop a bag on any club to deliver it there at once, wherever it was bound. The club is ringed while letting go would do that. "
      "A bag that you pick up on a club has to be taken off it first. D delivers the framed bag to the club that the postcard is addressed to."
    </p>
    <p>
      "The mailbox treats it like any other landing: it opens the card and those that were waiting for it, holds one that’s too soon, and throws away a second copy. "
      "If another club was relying on that bag, the card is sent on from there. In a pause the counts change at once, and the cascade is shown when you play."
    </p>
    <h3>"The logbook"</h3>
    <p>
      "The logbook has a line for each club, with time running to the right, though not to scale. "
      "Each mark has its card’s color and number. "
      "A stamp is a card that was written, a disc one that was opened, a ring one that landed and was held, and a cross a later copy that was thrown away. "
      "It keeps every card that some club hasn’t opened, and the last 200 that all have. The world waits while it’s open."
    </p>
    <p>
      "Tap a mark to choose its card. An arrow goes to each place where it landed, and a bar goes on for as long as it was held. "
      "One card came before another if the other’s writer had read or sent it before writing. "
      "Cards that came before the chosen one lie on blue tiles that point back, and those that came after on red tiles that point on. The rest are neither."
    </p>
    <p>
      "Turn on Compare to anchor that card, and then choose a second, whose arrows are dashed. The counts decide: "
      "Amber 6 came before any card that counts 6 or more from Amber. A count that falls short of the other card is ringed. "
      "If both do, neither came first, and the clubs may open them in either order."
    </p>
    <h3>"More to try"</h3>
    <ul>
      <li>"Point at any bag or orbiting card to read it."</li>
      <li>"Tap a club to have it send a greeting."</li>
      <li>"Drag between two clubs that have a route to close it."</li>
      <li>
        "Pin a bag, and draw a new route to the club that’s waiting, from one that has opened its card. A spare copy goes round, and the first is thrown away when it lands."
      </li>
    </ul>
    <h3>"Keys"</h3>
    <shortcuts.Sheet commands={toolbar.commands}/>
    <h3>"Keys in the logbook"</h3>
    <shortcuts.Sheet commands={logbook.commands}/>
    <footer><button class="primary" on.click={on.close()}>"Back to the post"</button></footer>
  </dialog.Dialog>
}
