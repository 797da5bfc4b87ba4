// Places in a text, and what counts as the end of a line.
import ./spec/positions { column_at, line_at }

// A line ends at LF, at CR LF, or at a CR by itself.
pub const line_ends = ascii_set("\n\r")

// The offset counts bytes from 0. The line and the column count from 1, the column in characters.
pub data Position { offset: Int, line: Int, column: Int }

// Finds the line and column of a byte offset, by reading the text up to it, so for many offsets use
// a Locator. Returns none if the offset is outside the text or inside a character. The end of the
// text is a valid position.
pub fn Position.of(text: Str, offset: Int) -> Position? {
  claim never panics
  claim terminates
  claim result?.offset == if text.is_boundary(offset) { offset } else { none }
  claim if result is some(found) {
    found.line == line_at(text.bytes, offset) and found.column == column_at(text.bytes, offset)
  }

  before = try text.slice(0, offset)
  var line = 1, line_start = 0
  for at in 0..offset {
    invariant column_at(text.bytes, at) == text.bytes[line_start..at].char_count() + 1

    if ends_line(text.bytes, at) {
      line += 1
      line_start = at + 1
    }
  }

  Position { offset, line, column: before[line_start..].char_count() + 1 }
}

// Says whether the byte at an offset is the last of a line ending.
pub inline fn ends_line(text: [u8], at: Size) -> Bool {
  require at < text.size

  text[at] == '\n' or (text[at] == '\r' and text.get(at + 1) != '\n')
}

pub Position is Shown {
  fn text(self) -> Text { "line {@line}, column {@column}" }
}
