// Defines the line and the column of an offset, a byte at a time.

pub spec fn line_at(text: [u8], at: Int) -> Int {
  require 0 <= at <= text.size
  decreases at
  claim 1 <= result <= at + 1

  if at == 0 { return 1 }
  line_at(text, at - 1) + if starts_line(text, at) { 1 } else { 0 }
}

// A character counts from its first byte.
pub spec fn column_at(text: [u8], at: Int) -> Int {
  require 0 <= at <= text.size
  decreases at
  claim 1 <= result <= at + 1

  if at == 0 or starts_line(text, at) { return 1 }
  column_at(text, at - 1) + text[at - 1..at].char_count()
}

spec fn starts_line(text: [u8], at: Int) -> Bool {
  text.get(at - 1) == '\n' or (text.get(at - 1) == '\r' and text.get(at) != '\n')
}
