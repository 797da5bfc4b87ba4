// Defines the compact text, which is what `squeeze` returns, by wrapping the unwrapped text.
import ../syntax { Syntax }
import ./forms { is_line_end, line_end }
import ./scanning { Piece, break_matters }
import ./squeezing { unwrapped_from, is_separated }

// With no width, the two texts are the same.
pub spec fn compact_text(syntax: Syntax, pieces: [Piece]) -> [u8] {
  text = unwrapped_from(syntax, pieces, 0)
  width = syntax.line_width else return text
  wrapped(text, wrappable_spaces(syntax, pieces, pieces.size), width)
}

// The offsets of the spaces that could be line feeds, after the first `count` tokens.
pub spec fn wrappable_spaces(syntax: Syntax, pieces: [Piece], count: Int) -> List<Int> {
  decreases max(count, 0)

  if count <= 0 { return [] }
  earlier = wrappable_spaces(syntax, pieces, count - 1)
  if is_wrappable(syntax, pieces, count - 1) {
    earlier + [offset_of(syntax, pieces, count) - 1]
  } else {
    earlier
  }
}

// A space follows the token, and a line break there wouldn't matter.
pub spec fn is_wrappable(syntax: Syntax, pieces: [Piece], index: Int) -> Bool {
  is_separated(syntax, pieces, index)
    and pieces[index].kind != :line_comment
    and not break_matters(syntax.line_breaks, pieces[index].past_after())
}

// Where a token starts, which is the same in both texts. One past the last token, that's the end of
// the text.
pub spec fn offset_of(syntax: Syntax, pieces: [Piece], index: Int) -> Int {
  unwrapped_from(syntax, pieces, 0).size - unwrapped_from(syntax, pieces, index).size
}

// The spaces are taken from first to last. One becomes a line feed if its line would otherwise be
// longer than the width on reaching the next of them, the line's end or the text's end.
pub spec fn wrapped(text: [u8], spaces: [Int], width: Int) -> [u8] {
  decreases spaces.size
  claim result.size == text.size
  claim every at, byte in text {
    result[at] == byte or (result[at] == '\n' and spaces.has(at))
  }

  space = spaces.first() else return text
  if not 0 <= space < text.size { return text }

  reach = min(spaces.get(1) else text.size, line_end(text, space))
  is_too_long = reach - line_start(text, space) > width
  wrapped(if is_too_long { text.with_item_at(space, '\n') } else { text }, spaces[1..], width)
}

// Just after the last line ending before an offset, or the start of the text if there isn't one.
pub spec fn line_start(text: [u8], at: Int) -> Int {
  require 0 <= at <= text.size
  decreases at
  claim 0 <= result <= at and (result == 0 or is_line_end(text[result - 1]))
  claim every i in result..at { not is_line_end(text[i]) }

  if at == 0 or is_line_end(text[at - 1]) { at } else { line_start(text, at - 1) }
}

// The text has a space at each of these offsets, and they're in order.
pub spec fn are_spaces(text: [u8], spaces: [Int]) -> Bool {
  every i, space in spaces {
    text.get(space) == ' ' and every j in i + 1..spaces.size { space < spaces[j] }
  }
}

// There's a space at the offset if its whole line fits, and a line feed if the two lines beside it
// wouldn't fit as one. This looks at the answer, and not at the order of the decisions.
pub spec fn suits_width(text: [u8], at: Int, width: Int) -> Bool {
  0 <= at < text.size
    and text[at] == if line_end(text, at + 1) - line_start(text, at) <= width { ' ' } else { '\n' }
}
