// Writing the tokens out with the separators that they need gives the unwrapped text as it's
// defined, and that's no longer than the source.
import ../compact { Compact }
import ../spec/between { break_matters_after }
import ../spec/contexts { no_past }
import ../spec/lines { is_wrappable, offset_of, wrappable_spaces }
import ../spec/scanning { Piece, are_pieces, break_matters }
import ../spec/squeezing { unwrapped_from, is_separated }
import ../syntax { Syntax }
import ../token { Token, are_from }
import ./scanned { follow_each_other, past_before }

// No token moves to a later offset, and nor does the end of the text.
pub proof fn nothing_moves_later(compact: Compact, tokens: [Token], source: [u8], index: Int) {
  require are_from(tokens, source), compact.holds(tokens), compact.opens_no_gap(tokens)
  require 0 <= index <= tokens.size
  claim compact.start_of(index) <= (tokens.get(index)?.start else source.size)

  if index > 0 { nothing_moves_later(compact, tokens, source, index - 1) }
}

pub proof fn unwrapped_text_is_as_defined(
  syntax: Syntax,
  compact: Compact,
  tokens: [Token],
  pieces: [Piece],
  source_size: Int,
  index: Int,
) {
  require 0 <= index <= tokens.size, are_pieces(tokens, pieces, source_size), compact.holds(tokens)
  require compact.is_unwrapped(tokens)
  require every i in 0..tokens.size {
    (compact.gap_after(tokens, i) == 1) == is_separated(syntax, pieces, i)
  }

  decreases tokens.size - index
  claim compact.text.bytes[compact.start_of(index)..] == unwrapped_from(syntax, pieces, index)
  claim every i in index..=tokens.size {
    compact.text.size - compact.start_of(i) == unwrapped_from(syntax, pieces, i).size
  }

  if index == tokens.size { return }
  unwrapped_text_is_as_defined(syntax, compact, tokens, pieces, source_size, index + 1)
}

// The spaces that are found in that text are the ones that are defined as wrappable.
pub proof fn spaces_are_as_defined(
  syntax: Syntax,
  compact: Compact,
  tokens: [Token],
  pieces: [Piece],
  source_size: Int,
  count: Int,
) {
  require 0 <= count <= tokens.size, are_pieces(tokens, pieces, source_size)
  require follow_each_other(pieces, no_past()), compact.holds(tokens), compact.is_unwrapped(tokens)
  require every token in tokens { token.text.size > 0 and token.text[0] != ' ' }
  require every i in 0..=tokens.size { compact.start_of(i) == offset_of(syntax, pieces, i) }
  require every i in 0..tokens.size {
    (compact.gap_after(tokens, i) == 1) == is_separated(syntax, pieces, i)
  }

  decreases count
  claim compact.wrappable(tokens, syntax.line_breaks, count)
    == wrappable_spaces(syntax, pieces, count)

  if count == 0 { return }
  spaces_are_as_defined(syntax, compact, tokens, pieces, source_size, count - 1)
  breaks_matter_as_defined(syntax, tokens, pieces, source_size, count)
  prove compact.is_wrappable(tokens, syntax.line_breaks, count - 1)
    == is_wrappable(syntax, pieces, count - 1)
}

proof fn breaks_matter_as_defined(
  syntax: Syntax,
  tokens: [Token],
  pieces: [Piece],
  source_size: Int,
  count: Int,
) {
  require 0 <= count <= tokens.size, are_pieces(tokens, pieces, source_size)
  require follow_each_other(pieces, no_past())
  decreases count
  claim break_matters_after(tokens[..count], syntax.line_breaks)
    == break_matters(syntax.line_breaks, past_before(pieces, count))

  if count > 0 {
    breaks_matter_as_defined(syntax, tokens, pieces, source_size, count - 1)
  }
}
