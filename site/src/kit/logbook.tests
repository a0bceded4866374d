// Reading the logbook. These are for when it's open, apart from `look_up_line` and `last_marks`.
import test_tabs { BrowserTab, css }

// What each mark on the club's line stands for, from left to right.
pub fn line_of(tab: BrowserTab, club: Str) -> List<Text> {
  marks = ".line[aria-label={club}] > .mark"
  List.filled_by(tab.count(css(marks)), at => tab.name_of(css("{marks}:nth-child({at + 1})")))
}

// Opens the logbook to read that line, and closes it again.
pub fn look_up_line(tab: BrowserTab, club: Str) -> List<Text> {
  tab.press("l")
  line = line_of(tab, club)
  tab.press("l")
  line
}

pub fn last_marks(tab: BrowserTab, club: Str, count: Int) -> List<Text> {
  line = look_up_line(tab, club)
  line[line.size - count..]
}
