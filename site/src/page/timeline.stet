// Where the logbook's marks go along their lines. Time runs to the right, in columns, and a new
// column begins only when a mark needs one. So a wait in which nothing happens takes no room.
import ../rules/card { Card }
import ../rules/clubs { Club, others }
import ../rules/logbook { Mark }

pub data Spot { mark: Mark, column: Size }

// The way that a card took to one club. `landed` is the column of its first landing, and `opened`
// is none while it's still held.
pub data Trip { key club: Club, written: Size, landed: Size, opened: Size? }

pub type Timeline { pub readonly spots: List<Spot>, pub readonly width: Size }

pub fn Timeline.new(marks: [Mark]) -> Timeline {
  claim identical(result.spots.map(spot => spot.mark), marks)

  // Nothing is to the left of what happened before it. Marks on one line never share a column, and
  // a card's writing is to the left of all that then happens to it.
  claim every later, spot in result.spots {
    spot.column < result.width and every earlier in result.spots[..later] {
      earlier.column <= spot.column
        and if earlier.mark.club == spot.mark.club
            or (earlier.mark.id == spot.mark.id and earlier.mark.act == :wrote) {
              earlier.column < spot.column
            }
    }
  }

  var spots = List<Spot>(), column: Size = 0, first: Size = 0
  for at, mark in marks {
    if marks[first..at].any(earlier => must_precede(earlier, mark)) {
      (column, first) = (column + 1, at)
    }

    spots.push(Spot { mark, column })
  }

  Timeline { spots, width: column + 1 }
}

fn must_precede(earlier: Mark, later: Mark) -> Bool {
  earlier.club == later.club or (earlier.id == later.id and earlier.act == :wrote)
}

pub fn Timeline.line(self, club: Club) -> List<Spot> {
  @spots.filter(spot => spot.mark.club == club)
}

// There's none to a club where the card has yet to land.
pub fn Timeline.trips(self, card: Card) -> List<Trip> {
  own = @spots.filter(spot => spot.mark.id == card.id)
  others(card.id.writer).filter_map(club => {
    here = own.filter(spot => spot.mark.club == club)
    landed = (try here.first()).column
    opened = here.first_where(spot => spot.mark.act is :opened(_))?.column
    some(Trip { club, written: own[0].column, landed, opened })
  })
}

// The columns from a card's writing to the end of its last arrow or bar.
pub fn Timeline.story(self, card: Card) -> (Size, Size) {
  written = @spots.first_where(spot => spot.mark.id == card.id)?.column else panic("it's kept")
  (written, @trips(card).map(trip => trip.opened else @width).max() else written)
}
