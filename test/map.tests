import squeeze { CommentForm, LineBreaks, Mapping, Position, ScanError, Squeezer, Syntax }

const syntax = Syntax { operators: ["=", "≠"] }

test "the map has each token's place in both texts" {
  compact = Squeezer.new(syntax).squeeze(" let   ab = c ")
  expect compact.text == "let ab=c"
  expect compact.map == [
    Mapping { compact: 0, original: 1 },
    Mapping { compact: 4, original: 7 },
    Mapping { compact: 6, original: 10 },
    Mapping { compact: 7, original: 12 },
  ]
}

test "every offset leads back, including a separator and the end" {
  compact = Squeezer.new(syntax).squeeze(" let   ab = c ")
  for offset, original in [1, 2, 3, 4, 7, 8, 10, 12, 13] {
    expect compact.original_offset(offset) == original
  }

  expect compact.original_offset(each(-1, 9, Int.min_value(), Int.max_value())) is none
}

test "a text with no tokens maps its end to the start" {
  compact = Squeezer.new(syntax).squeeze("  ")
  expect compact.original_offset(0) == 0
  expect compact.original_offset(1) is none
}

test "an offset in the compact text gives a line and column in the original" {
  source = "a =\n  b ≠ oops"
  compact = Squeezer.new(syntax).squeeze(source)
  offset = compact.original_offset("a=b≠".size) else panic("the offset is in the text")
  expect Position.of(source, offset) == Position { offset: 12, line: 2, column: 7 }
}

test "the end of a text that ends with a line break leads to the start of the next line" {
  squeezer = Squeezer.new(Syntax { line_breaks: LineBreaks { after_words: true } })
  source = "a" + each("\n", "\r", "\r\n")
  compact = squeezer.squeeze(source)
  offset = compact.original_offset(compact.text.size) else panic("the end is in the text")
  expect Position.of(source, offset) == Position { offset: source.size, line: 2, column: 1 }
  expect squeezer.scan(source).map(token => token.end()) == [1, source.size]
}

// Returns the line and column that each offset in the compact text leads back to.
fn original_places(squeezer: Squeezer, source: Str) -> List<Text> {
  compact = squeezer.squeeze(source)
  List.filled_by(compact.text.size + 1, offset => {
    original = compact.original_offset(offset) else panic("the offset is in the text")
    position = Position.of(source, original) else panic("the source is ASCII")
    "{position}"
  })
}

test "no line or column depends on the original's kind of line ending" {
  squeezer = Squeezer.new(Syntax {
    operators: ["="],
    comments: [CommentForm { open: "#" }, CommentForm { open: "(", close: ")" }],
    line_breaks: LineBreaks { after_words: true },
  })

  source = List.filled_by(4, _ => each("a", "=", " ", "\n", "#\n", "(\n)")).join("")
  for ending in ["\r\n", "\r"] {
    converted = source.replace("\n", ending)
    if ending == "\r" and source.contains("#") {
      expect squeezer.squeeze(converted) fails ScanError { problem: :unclear_comment_end, .. }
    } else {
      expect original_places(squeezer, converted) == original_places(squeezer, source)
    }
  }
}

test "the CR LF after a last, protected line comment is mapped only if it matters" {
  squeezer = Squeezer.new(Syntax {
    operators: [";"],
    comments: [CommentForm { open: "--", protected_by: ["!"] }],
    line_breaks: LineBreaks { after_words: true },
  })

  kept = squeezer.squeeze("a --! k\r\n")
  expect kept.text == "a--! k\n"
  expect kept.original_offset(6) == 7 and kept.original_offset(kept.text.size) == 9

  dropped = squeezer.squeeze("a ; --! k\r\n")
  expect dropped.text == "a;--! k"
  expect dropped.original_offset(dropped.text.size) == 9
}
