// What the logbook says of the chosen card.
import ../livery
import ../rules/clubs { others }
import ../world/fates
import ../world/reading { Reading }
import ../world/world { World }
import ./labels { InLivery, digits }
import ./postcard { CountRow }
import ./words

pub view Entry(world: World, reading: Reading) {
  live card = reading.chosen

  <article class="entry" aria-live="polite">
    <div class="subject">
      <h3>{words.title(@card.id)}</h3>
      <q>{words.message(@card)}</q>
      <CountRow
        label="{livery.name(@card.id.writer)} had seen"
        counts={@card.counts}
        needed={@card.counts}
        longest={digits(@card.counts)}
      />
    </div>
    <ul class="fates">
      for club in others(@card.id.writer) {
        <li>
          <InLivery club={club}><span class="seal"></span></InLivery>
          {words.fate(club, fates.at_club(world, @card, club))}
        </li>
      }
    </ul>
  </article>
}
