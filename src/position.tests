test "each kind of line ending counts once" {
  ending = each("\n", "\r\n", "\r")
  text = "a{ending}{ending} b"
  expect Position.of(text, text.size - 1) == Position { offset: text.size - 1, line: 3, column: 2 }
}

test "a column counts characters" {
  expect Position.of("é≤x", 5) == Position { offset: 5, line: 1, column: 3 }
}

test "every character but a line ending takes one column" {
  character = each(Char(u8(each(0..128))), '\u{85}', '\u{301}', '\u{2028}', '𠀀')
  if character is not '\n' | '\r' {
    offset = character.utf8_size()
    expect Position.of("{character}", offset) == Position { offset, line: 1, column: 2 }
  }
}

test "the end of a text is a position" {
  expect Position.of("", 0) == Position { offset: 0, line: 1, column: 1 }
  expect Position.of("a\n", 2) == Position { offset: 2, line: 2, column: 1 }
}

test "there's no position outside the text or inside a character" {
  expect Position.of("é", each(-1, 1, 3, Int.min_value(), Int.max_value())) is none
}

test "every place in a short text has the line and column that counting characters gives" {
  pieces = List.filled_by(4, _ => each("a", "é", "\n", "\r"))
  text = pieces.join("")
  var expected = Position { offset: 0, line: 1, column: 1 }
  for index, piece in pieces {
    expected.offset += piece.size
    expected.column += 1
    if piece == "\n" or (piece == "\r" and pieces.get(index + 1) != "\n") {
      expected.line += 1
      expected.column = 1
    }

    expect Position.of(text, expected.offset) == expected
  }
}
