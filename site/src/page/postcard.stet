// The card in the spotlight, with its counts set above its reader's.
import ../livery
import ../rules/clubs { Club, Counts, all_clubs }
import ../rules/status
import ../world/spotlight { Subject }
import ./labels { InLivery, are_long, digits }
import ./session
import ./type_size
import ./words

pub view Postcard(subject: Subject) {
  live fate = status.at_club(session.world.post, subject.card, subject.reader)
  live read = session.world.post.mailboxes[subject.reader].diary.counts
  live writer = subject.card.id.writer
  live longest = max(digits(@read), digits(subject.card.counts))

  <article
    class="postcard"
    class.opened={@fate == :opened}
    class.brief={not session.layout.wording.has_message}
    class.upright={session.layout.chart.is_upright}
    style.font-size="{type_size.postcard(session.layout)}px"
    aria-label="The card in the spotlight"
  >
    <h2>"{words.title(subject.card.id)}, to {livery.name(subject.reader)}"</h2>
    <span class="stamp"><InLivery club={@writer}><b>"{subject.card.id.number}"</b></InLivery></span>
    <q>{words.message(subject.card)}</q>
    <CountRow
      label="{livery.name(@writer)} had seen"
      counts={subject.card.counts}
      needed={subject.card.counts}
      longest={@longest}
    />
    <CountRow
      label="{livery.name(subject.reader)} has seen"
      counts={@read}
      needed={subject.card.counts}
      longest={@longest}
    />
    <p class="fate">{words.status(@fate)}</p>
  </article>
}

// A count is ringed if it's short of what the card needs. `longest` is the most digits in this row
// or the one beside it.
pub view CountRow(label: Str, counts: Counts, needed: Counts, longest: Int) {
  <p class="count-row" class.long={are_long(longest)} style.--digits={longest}>
    <span>"{label} "</span>
    for club in all_clubs {
      <InLivery club={club}>
        <b class.short={counts[club] < needed[club]} title="Cards from {livery.name(club)}">
          "{counts[club]} "
        </b>
      </InLivery>
    }
  </p>
}
