// The compact text, taken token by token. It has the unwrapped text's tokens and gaps, and a token
// reads the same whichever of the two follows it.
import ../scanner { Scanner, line_comment_ends_its_line, same_token }
import ../spec/contexts { no_past }
import ../spec/lines { compact_text, is_wrappable, offset_of, wrappable_spaces }
import ../spec/scanning { Piece, pieces_of }
import ../spec/squeezing { unwrapped_from, is_separated, run_reads_back, touches_next }
import ../syntax { Syntax }
import ../token { separator_after }
import ./form_ends { agree }
import ./scanned { are_scanned }

// What stands after a token in the compact text, if anything does.
pub spec fn separator(syntax: Syntax, pieces: [Piece], index: Int) -> u8 {
  opaque

  require 0 <= index < pieces.size
  claim result == separator_after(pieces[index].kind)
    or (result == '\n' and is_wrappable(syntax, pieces, index))

  is_wrapped = is_wrappable(syntax, pieces, index)
    and compact_text(syntax, pieces).get(offset_of(syntax, pieces, index + 1) - 1) == '\n'
  if is_wrapped { '\n' } else { separator_after(pieces[index].kind) }
}

// The compact text from the token at an index to the end.
pub spec fn compact_text_from(syntax: Syntax, pieces: [Piece], index: Int) -> [u8] {
  decreases max(pieces.size - index, 0)
  claim result.size == unwrapped_from(syntax, pieces, index).size

  piece = pieces.get(index) else return []
  rest = compact_text_from(syntax, pieces, index + 1)
  if is_separated(syntax, pieces, index) {
    piece.text + ([separator(syntax, pieces, index)] + rest)
  } else {
    piece.text + rest
  }
}

// The compact text after the token at an index, including any separator.
pub spec fn compact_text_after(syntax: Syntax, pieces: [Piece], index: Int) -> [u8] {
  require 0 <= index < pieces.size
  claim compact_text_from(syntax, pieces, index) == pieces[index].text + result

  rest = compact_text_from(syntax, pieces, index + 1)
  if is_separated(syntax, pieces, index) { [separator(syntax, pieces, index)] + rest } else { rest }
}

// The lemmas about a compact text take it token by token, and need its tokens to have come from a
// scan. This lets them be used on what `squeeze` returns for any source.
pub proof fn applies_to_source(scanner: Scanner, source: [u8]) {
  spec pieces = pieces_of(scanner.syntax, source, no_past())

  claim are_scanned(scanner.syntax, pieces, no_past())
  claim compact_text_from(scanner.syntax, pieces, 0) == compact_text(scanner.syntax, pieces)

  scanned.pieces_are_scanned(scanner.syntax, source, no_past())
  is_the_compact_text(scanner.syntax, pieces)
}

pub proof fn is_the_compact_text(syntax: Syntax, pieces: [Piece]) {
  claim compact_text_from(syntax, pieces, 0) == compact_text(syntax, pieces)

  ends_the_compact_text(syntax, pieces, 0)
}

proof fn ends_the_compact_text(syntax: Syntax, pieces: [Piece], index: Int) {
  spec text = compact_text(syntax, pieces)
  spec start = offset_of(syntax, pieces, index)

  require 0 <= index <= pieces.size
  decreases pieces.size - index

  claim 0 <= start <= text.size and compact_text_from(syntax, pieces, index) == text[start..]

  if index == pieces.size { return }
  ends_the_compact_text(syntax, pieces, index + 1)
  token_is_kept(syntax, pieces, index)
}

proof fn token_is_kept(syntax: Syntax, pieces: [Piece], index: Int) {
  spec text = compact_text(syntax, pieces)
  spec start = offset_of(syntax, pieces, index)
  spec end = start + pieces[index].text.size

  require 0 <= index < pieces.size

  claim 0 <= start and end <= text.size and text[start..end] == pieces[index].text
  claim if is_separated(syntax, pieces, index) { text.get(end) == separator(syntax, pieces, index) }

  ends_the_unwrapped_text(syntax, pieces, index)
  only_separators_are_wrappable(syntax, pieces, pieces.size, index)
  unfold separator(syntax, pieces, index)
}

proof fn ends_the_unwrapped_text(syntax: Syntax, pieces: [Piece], index: Int) {
  spec text = unwrapped_from(syntax, pieces, 0)
  spec start = offset_of(syntax, pieces, index)

  require 0 <= index <= pieces.size
  decreases index

  claim 0 <= start <= text.size and unwrapped_from(syntax, pieces, index) == text[start..]

  if index > 0 { ends_the_unwrapped_text(syntax, pieces, index - 1) }
}

proof fn only_separators_are_wrappable(syntax: Syntax, pieces: [Piece], count: Int, index: Int) {
  spec start = offset_of(syntax, pieces, index)
  spec next = offset_of(syntax, pieces, index + 1)

  require 0 <= count <= pieces.size, 0 <= index < pieces.size
  decreases count

  claim every space in wrappable_spaces(syntax, pieces, count) {
    if start <= space < next { is_wrappable(syntax, pieces, index) and space == next - 1 }
  }

  if count == 0 { return }
  only_separators_are_wrappable(syntax, pieces, count - 1, index)
  if count <= index { offsets_grow(syntax, pieces, count, index) }
  if count > index + 1 { offsets_grow(syntax, pieces, index + 1, count - 1) }
}

proof fn offsets_grow(syntax: Syntax, pieces: [Piece], index: Int, later: Int) {
  require 0 <= index <= later <= pieces.size
  decreases later - index
  claim offset_of(syntax, pieces, index) <= offset_of(syntax, pieces, later)

  if index < later { offsets_grow(syntax, pieces, index + 1, later) }
}

pub proof fn only_spaces_change(syntax: Syntax, pieces: [Piece], index: Int) {
  spec compact = compact_text_from(syntax, pieces, index)

  require 0 <= index <= pieces.size
  decreases pieces.size - index

  claim every at, byte in unwrapped_from(syntax, pieces, index) {
    compact[at] == byte or (byte == ' ' and compact[at] == '\n')
  }

  if index < pieces.size { only_spaces_change(syntax, pieces, index + 1) }
}

// The two texts are the same up to their next separator, and no token looks past one.
pub proof fn wrapping_changes_no_reading(scanner: Scanner, pieces: [Piece], index: Int) {
  spec syntax = scanner.syntax
  spec unwrapped = unwrapped_from(syntax, pieces, index + 1)
  spec compact = compact_text_from(syntax, pieces, index + 1)

  require are_scanned(syntax, pieces, no_past()), 0 <= index < pieces.size

  claim run_reads_back(syntax, pieces, index, compact)
    == run_reads_back(syntax, pieces, index, unwrapped)

  shared = size_to_separator(syntax, pieces, index + 1)
  same_to_separator(syntax, pieces, index + 1)
  same_run(scanner, pieces, index, unwrapped, compact, shared)
  same_run(scanner, pieces, index, compact, unwrapped, shared)
}

spec fn size_to_separator(syntax: Syntax, pieces: [Piece], index: Int) -> Int {
  decreases max(pieces.size - index, 0)

  piece = pieces.get(index) else return 0
  if is_separated(syntax, pieces, index) { return piece.text.size }
  piece.text.size + size_to_separator(syntax, pieces, index + 1)
}

proof fn same_to_separator(syntax: Syntax, pieces: [Piece], index: Int) {
  spec unwrapped = unwrapped_from(syntax, pieces, index)
  spec compact = compact_text_from(syntax, pieces, index)
  spec shared = size_to_separator(syntax, pieces, index)

  require 0 <= index <= pieces.size
  decreases pieces.size - index

  claim agree(unwrapped, compact, shared, shared, 1)
    and agree(compact, unwrapped, shared, shared, 1)

  if index < pieces.size { same_to_separator(syntax, pieces, index + 1) }
}

proof fn same_run(scanner: Scanner, pieces: [Piece], index: Int, a: [u8], b: [u8], shared: Int) {
  spec syntax = scanner.syntax

  require are_scanned(syntax, pieces, no_past()), 0 <= index < pieces.size
  require agree(a, b, shared, shared, 1), a.get(0) == b.get(0), a.get(0) != '\r'
  decreases index

  claim if run_reads_back(syntax, pieces, index, a) { run_reads_back(syntax, pieces, index, b) }

  if not run_reads_back(syntax, pieces, index, a) { return }
  piece = pieces[index]
  size = piece.text.size

  // A line feed or the end of the text follows a line comment, and that's so in both texts.
  if piece.kind is :line_comment {
    line_comment_ends_its_line(syntax, piece.text + a, piece.past, size)
  }

  if piece.kind is not :line_break {
    same_token(scanner, piece.text + a, piece.text + b, piece.past, size + shared, piece.kind, size)
  }

  if touches_next(pieces, index - 1) {
    same_run(scanner, pieces, index - 1, piece.text + a, piece.text + b, size + shared)
  }
}
