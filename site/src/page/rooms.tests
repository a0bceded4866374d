import ./fitting

test "room is kept for all four blocks of words, and for a passing message unless it's left out" {
  (window, more_lines) = each((vec2(320, 568), 1), (vec2(390, 760), 0), (vec2(1280, 800), 0))
  layout = fitting.layout_for(window)
  (plain, with_message) = (guide(layout), guide_with_message(layout))
  expect for_words(layout) == [masthead(layout), toolbar(layout), with_message, postcard(layout)]
  expect for_words(layout, with_message: false)
    == [masthead(layout), toolbar(layout), plain, postcard(layout)]

  // On those phones, a line is 1.2 ems of 12 pixels.
  expect (with_message.high.y - plain.high.y - F32(more_lines) * 14.4).abs() < 0.01
}
