// The words on the chart: each route's delay, and each club's name and counts.
import ../livery
import ../rules/clubs { Club, Counts, all_clubs }
import ./delays { Delay }
import ./session
import ./type_size

pub view Labels() {
  for delay in delays.placed(session.world, session.layout) { <RouteLabel delay={delay}/> }
  for club in all_clubs {
    <ClubLabel club={club}/>
    if session.world.clubhouses[club].tally >= 3 { <Tally club={club}/> }
  }
}

view RouteLabel(delay: Delay) {
  live place = delay.area.low.mix(delay.area.high, 0.5)

  <div
    class="delay"
    style.left="{@place.x}px"
    style.top="{@place.y}px"
    style.font-size="{type_size.delay(session.layout)}px"
  >
    {delay.words}
  </div>
}

view ClubLabel(club: Club) {
  live place = session.world.chart.to_window(session.world.chart.name_of(club))
  live counts = session.world.post.mailboxes[club].diary.counts

  <div
    class="club"
    style.left="{@place.x * 100}%"
    style.top="{@place.y * 100}%"
    style.font-size="{type_size.label(session.layout)}px"
  >
    <b><InLivery club={club}>{livery.name(club)}</InLivery></b>
    <span
      class="counts"
      class.long={are_long(digits(@counts))}
      style.--digits={digits(@counts)}
      class.wrapped={session.layout.wraps_counts()}
    >
      for writer in all_clubs {
        <InLivery club={writer}>"{@counts[writer]} "</InLivery>
      }
    </span>
  </div>
}

// Counts are set in smaller type once they have four digits, and then take no more room as they
// grow.
pub fn are_long(longest: Int) -> Bool { longest >= 4 }

pub fn digits(counts: Counts) -> Int { "{counts.max() else 0}".size }

view Tally(club: Club) {
  live place = session.world.chart.to_window(session.world.chart.tally_of(club))

  <div
    class="tally"
    style.left="{@place.x * 100}%"
    style.top="{@place.y * 100}%"
    style.font-size="{type_size.tally(session.layout)}px"
  >
    "{session.world.clubhouses[club].tally} opened"
  </div>
}

// Text in a club's color.
pub view InLivery(club: Club, children: view()) {
  (red, green, blue) = livery.channels(club)

  <span style.color="rgb({red} {green} {blue})">children()</span>
}
