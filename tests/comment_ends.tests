// Where a line comment ends, and the texts that are refused because readers disagree about that.
import squeeze { Position, ScanError, Squeezer }
import ./helpers { queries, scan_error }

test "a line comment that runs up to a lone CR is refused at its start" {
  source = "SELECT 1 " + each("-- old\r+ 1", "-- old\r", "--! old\r\r\n+ 1")
  expect scan_error(queries, source)?.position == Position { offset: 9, line: 1, column: 10 }
}

test "a line comment that holds one of Unicode's line endings is refused at its start" {
  source = "a = 1 ;\n-- note{each("\u{2028}", "\u{2029}", "\u{85}")}a = 2 ;"
  expect scan_error(queries, source)?.position == Position { offset: 8, line: 2, column: 1 }
}

test "a line comment may hold any character at which no reader ends a line" {
  squeezer = Squeezer.new(queries)

  // Many of these differ from a line ending in just one byte, as Å, ₨ and … do.
  for point in 0..0x3100 {
    character = Char.of(u32(point)) else panic("the surrogates start later")
    for (before, after) in [("", "b"), ("b", ""), ("! é", "b")] {
      source = "a --{before}{character}{after}"
      if character is '\r' | '\u{85}' | '\u{2028}' | '\u{2029}' {
        expect squeezer.squeeze(source) fails ScanError { .. }
      } else if character != '\n' {
        is_protected = source.starts_with("a --!")
        expect squeezer.squeeze(source).text == if is_protected { "a" + source[2..] } else { "a" }
      }
    }
  }
}
