// Reading the logbook. These are for when it's open, apart from `look_up_line` and `last_marks`.
import test_tabs { BoundingBox, BrowserTab, css }
import ./page { WindowSize, set_window }
import ./sight { shown }

// What each mark on the club's line stands for, from left to right.
pub fn line_of(tab: BrowserTab, club: Str) -> List<Text> {
  marks = ".line[aria-label={club}] > .mark"
  List.filled_by(tab.count(css(marks)), at => tab.name_of(css("{marks}:nth-child({at + 1})")))
}

// Opens the logbook to read that line, and closes it again.
pub fn look_up_line(tab: BrowserTab, club: Str) -> List<Text> {
  tab.press("l")
  line = line_of(tab, club)
  tab.press("l")
  line
}

pub fn last_marks(tab: BrowserTab, club: Str, count: Int) -> List<Text> {
  line = look_up_line(tab, club)
  line[line.size - count..]
}

// The target for a mark, as in `mark("Erica", "held Delft 1")`.
pub fn mark(club: Str, name: Str) -> Text {
  css(".line[aria-label={club}] > [aria-label='{name}']")
}

pub fn is_in_view(tab: BrowserTab, target: Str) -> Bool {
  (box, view) = (tab.bounding_box(target), tab.bounding_box(css(".scroller")))
  view.x - 1 <= box.x and box.x + box.width <= view.x + view.width + 1
}

// The title of the card that's chosen, or of the two that are being compared.
pub fn chosen_title(tab: BrowserTab) -> Text { tab.texts(css(".entry h3"))[0] }

// Resizes the page. All that the logbook says must be in the window at once, and no words may lie
// on the lines or each other.
pub fn expect_logbook_in_sight(tab: BrowserTab, window: WindowSize) {
  set_window(tab, window)
  all = shown(
    tab,
    ".logbook :is(header > *, .name, .scroller, .against > *, .shapes li, h3, q, .hint, .count-row, .fates li, .verdict span)",
  )

  for at, box in all {
    expect (window, box.x >= 0 and box.x + box.width <= F64(window.0) + 0.1) == (window, true)
    expect (window, box.y >= 0 and box.y + box.height <= F64(window.1) + 0.1) == (window, true)
    inner = BoundingBox {
      x: box.x + 0.1,
      y: box.y + 0.1,
      width: box.width - 0.2,
      height: box.height - 0.2,
    }

    expect (window, all[..at].first_where(other => other.overlaps(inner)), box)
      == (window, none, box)
  }

  expect shown(tab, ".name, .logbook header :is(input, button)").size == 6 + 2
  expect not tab.overflows_horizontally(
    css(
      ".logbook :is(header, .legend, .entry, .subject, .count-row, .count-row b, .mark .face:not(.cross))"
    )
  )

  // Each line is beside its name, and is tall enough for its marks and a finger.
  (names, face) = (shown(tab, ".name"), tab.bounding_boxes(css(".chosen .face"))[0])
  for club, line in shown(tab, ".line") {
    expect line.y < names[club].y and names[club].y + names[club].height < line.y + line.height
    expect (window, line.height >= max(face.height * 1.4, 34)) == (window, true)
  }
}
