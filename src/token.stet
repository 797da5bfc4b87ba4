// The tokens that a text scans to.

// Only a protected comment is a token, and only a line break that matters. A line break's text is
// always "\n", and it starts at the first byte of the line ending that it stands for.
pub type Kind =
  | word
  | number
  | string
  | operator
  | line_comment
  | block_comment
  | line_break
  | pattern

// `start` is the token's byte offset in the text that was scanned.
pub data Token {
  kind: Kind,
  text: Str,
  start: Size,
  // Whether it's a line break that stands for CR LF, and so covers more than its text does.
  is_cr_lf: Bool = false,
}

// Returns the offset just after the token, in the text that was scanned.
pub fn Token.end(self) -> Int {
  @start + if @is_cr_lf { 2 } else { @text.size }
}

// The tokens are pieces of the source that aren't empty, come in order and don't overlap.
pub spec fn are_from(tokens: [Token], source: [u8]) -> Bool {
  (every token in tokens { is_from(token, source) })
    and every i in 1..tokens.size { tokens[i - 1].end() <= tokens[i].start }
}

spec fn is_from(token: Token, source: [u8]) -> Bool {
  if token.kind is :line_break {
    token.text == "\n" and is_line_ending(source, token.start, token.end())
  } else {
    token.text.size > 0
      and appears_at(source, token.text.bytes, token.start)
      and token.end() == token.start + token.text.size
  }
}

// A line ending starts at `start`, and all of it comes before `end`.
spec fn is_line_ending(source: [u8], start: Int, end: Int) -> Bool {
  if source.get(start) == '\r' and source.get(start + 1) == '\n' {
    end == start + 2
  } else {
    source.get(start) is some('\n' | '\r') and end == start + 1
  }
}

// Returns what keeps a token of this kind apart from the next one.
pub fn separator_after(kind: Kind) -> Ascii {
  if kind is :line_comment { '\n' } else { ' ' }
}

// Compares two lists of tokens, without regard to where the tokens stood.
pub fn are_same(left: [Token], right: [Token]) -> Bool {
  claim result
    == (left.size == right.size
      and every i, token in left { token.kind == right[i].kind and token.text == right[i].text })

  if left.size != right.size { return false }
  for index, token in left {
    if token.kind != right[index].kind or token.text != right[index].text { return false }
  }

  true
}
