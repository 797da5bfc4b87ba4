// Places in a text, and what counts as the end of a line.

// A line ends at LF, at CR LF, or at a CR by itself.
pub const line_ends = ascii_set("\n\r")

// The offset counts bytes from 0. The line and the column count from 1, the column in characters.
pub data Position { offset: Int, line: Int, column: Int }

// Finds the line and column of a byte offset, by reading the text up to it. Returns none if the
// offset is outside the text or inside a character. The end of the text is a valid position.
pub fn Position.of(text: Str, offset: Int) -> Position? {
  claim never panics
  claim terminates
  claim result?.offset == if text.is_boundary(offset) { offset } else { none }

  before = try text.slice(0, offset)
  var line = 1, line_start = 0
  for at, byte in before.bytes {
    if byte == '\n' or (byte == '\r' and text.get(at + 1) != '\n') {
      line += 1
      line_start = at + 1
    }
  }

  Position { offset, line, column: before[line_start..].char_count() + 1 }
}

pub Position is Shown {
  fn text(self) -> Text { "line {@line}, column {@column}" }
}
