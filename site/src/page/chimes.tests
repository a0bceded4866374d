test "a cascade climbs from A, and starts again before it's shrill" {
  notes = List.filled_by(40, rank => pitch(4 + climbed(rank + 1)).round())
  expect notes[..6] == [440, 494, 554, 659, 740, 880]
  expect notes[10] == 1760 and notes[11] == 440 and notes.max() == 1760
}
