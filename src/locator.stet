// Finds the positions of many offsets in one text, without reading it from the start for each.
import ./position { Position, ends_line }
import ./spec/positions { column_at, line_at }

// How many bytes apart the marks are. Marking only the starts of lines would leave a long line
// slow.
const spacing = 32

// A text that has been read once, and marked with lines and columns at regular steps.
pub type Locator { pub readonly text: Str, marks: List<Position> }
  claim @marks.size == @text.size / spacing + 1
  claim every i, mark in @marks { mark.offset == i * spacing and is_right(mark, @text.bytes) }

pub fn Locator.new(text: Str) -> Locator {
  claim never panics
  claim terminates
  claim result.text == text

  var marks: List<Position> = [Position { offset: 0, line: 1, column: 1 }]
  for index in 0..text.size / spacing {
    marks.push(advance(marks[index], text.bytes, (index + 1) * spacing))
  }

  Locator { text, marks }
}

// Gives the same answer as `Position.of`, in a time that doesn't grow with the text.
pub fn Locator.position(self, offset: Int) -> Position? {
  claim never panics
  claim terminates
  claim result == Position.of(@text, offset)

  if not @text.is_boundary(offset) { return none }
  advance(@marks[offset / spacing], @text.bytes, offset)
}

// Counts on to a later offset. Either one may be inside a character, or between CR and LF.
fn advance(start: Position, text: [u8], offset: Int) -> Position {
  proved require is_right(start, text) and start.offset <= offset <= text.size
  claim result.offset == offset and is_right(result, text)

  var line = start.line, column = start.column
  for at in start.offset..offset {
    if ends_line(text, at) {
      line += 1
      column = 1
    } else if text[at] & 0xc0 != 0x80 {
      column += 1  // In UTF-8, any other byte continues a character.
    }
  }

  Position { offset, line, column }
}

spec fn is_right(position: Position, text: [u8]) -> Bool {
  0 <= position.offset <= text.size
    and position.line == line_at(text, position.offset)
    and position.column == column_at(text, position.offset)
}
