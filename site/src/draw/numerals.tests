// The number as five rows of text, with three columns for each digit.
fn printed(number: Int) -> List<Text> {
  numeral = Numeral(number)
  scale = min(2.3 / numeral.digits, 1)
  List.filled_by(5, row => {
    var text = ""
    for digit in 0..numeral.digits.to_int_clamped(1, 3) {
      for column in -1..=1 {
        x = (F32(digit) + 0.5 - numeral.digits / 2) * digit_width + F32(column) / 2
        text.add(if numeral.distance(vec2(x, F32(row - 2) / 2) * scale, 2) < 0 { "#" } else { " " })
      }

      text.add(" ")
    }

    text
  })
}

test "each digit reads as itself, from left to right" {
  expect printed(120)
    == [" #  ### ### ", " #    # # # ", " #  ### # # ", " #  #   # # ", " #  ### ### "]
  expect printed(345)
    == ["### # # ### ", "  # # # #   ", "### ### ### ", "  #   #   # ", "###   # ### "]
  expect printed(689)
    == ["### ### ### ", "#   # # # # ", "### ### ### ", "# # # #   # ", "### ### ### "]
  expect printed(7) == ["### ", "  # ", " #  ", " #  ", " #  "]
}

test "a long number shows its last three digits" { expect Numeral(41_345) == Numeral(345) }
