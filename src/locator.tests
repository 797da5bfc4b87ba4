test "offsets can be asked for in any order, and again" {
  locator = Locator.new("é a\r\nb\rc\n")
  for (offset, line, column) in [
    (10, 4, 1),
    (3, 1, 3),
    (8, 3, 1),
    (5, 1, 5),
    (6, 2, 1),
    (3, 1, 3),
  ] {
    expect locator.position(offset) == Position { offset, line, column }
  }

  expect locator.position(each(-1, 1, 11, Int.min_value(), Int.max_value())) is none
}

test "an empty text has one position" {
  locator = Locator.new("")
  expect locator.position(0) == Position { offset: 0, line: 1, column: 1 }
  expect locator.position(1) is none
}

test "a mark may fall inside a character or a CR LF, or at the end of the text" {
  text = "a".repeat(each(spacing - 5..=spacing))
    + List.filled_by(3, _ => each("a", "é", "𠀀", "\n", "\r")).join("")
  locator = Locator.new(text)
  for offset in -1..=text.size + 1 { expect locator.position(offset) == Position.of(text, offset) }
}
