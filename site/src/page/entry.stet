// What the logbook says of the chosen card, or of two that are being compared.
import icons { Icon }
import ../livery
import ../rules/card { Card }
import ../rules/clubs { Counts, club_count, others }
import ../rules/comparison { Verdict }
import ../world/fates
import ../world/reading { Reading }
import ../world/world { World }
import ./labels { InLivery, digits }
import ./postcard { CountRow }
import ./words

pub view Entry(world: World, reading: Reading) {
  <article class="entry" aria-live="polite">
    if reading.verdict(world.logbook) is some(verdict) {
      <TwoCards anchor={reading.leading()} second={reading.chosen} verdict={verdict}/>
    } else {
      <OneCard world={world} card={reading.chosen} is_anchored={reading.anchor is not none}/>
    }
  </article>
}

view OneCard(world: World, card: Card, is_anchored: Bool) {
  <div class="subject">
    <hgroup>
      <h3>
        if is_anchored { <Icon name={icons.anchor}/> } {words.title(card.id)}
      </h3>
      if is_anchored {
        <p class="hint">"Now choose another."</p>
      } else {
        <q>{words.message(card)}</q>
      }
    </hgroup>
    <CountRow
      label="{livery.name(card.id.writer)} had seen"
      counts={card.counts}
      needed={card.counts}
      longest={digits(card.counts)}
    />
  </div>
  <ul class="fates">
    for club in others(card.id.writer) {
      <li>
        <InLivery club={club}><span class="seal"></span></InLivery>
        {words.fate(club, fates.at_club(world, card, club))}
      </li>
    }
  </ul>
}

view TwoCards(anchor: Card, second: Card, verdict: Verdict) {
  <div class="subject">
    <h3><Icon name={icons.anchor}/>"{words.title(anchor.id)} and {words.title(second.id)}"</h3>
    for at, (card, other) in [(anchor, second), (second, anchor)] key at {
      <CountRow
        label={words.title(card.id)}
        counts={card.counts}
        needed={reaching(other)}
        longest={max(digits(card.counts), digits(other.counts))}
      />
    }
  </div>
  <p class="verdict">
    for at, sentence in words.verdict(verdict) key at { <span>"{sentence} "</span> }
  </p>
}

// The least counts that take this card in. One that falls short is ringed, since it shows that its
// writer hadn't seen the card.
fn reaching(card: Card) -> Counts {
  var counts: Counts = [0; club_count]
  counts[card.id.writer] = card.id.number
  counts
}
