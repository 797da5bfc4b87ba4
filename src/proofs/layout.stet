// Writing the tokens out with the separators that they need gives the defined compact text.
import ../compact { Compact }
import ../spec/scanning { Piece, are_pieces }
import ../spec/squeezing { compact_from, is_separated }
import ../syntax { Syntax }
import ../token { Token }

pub proof fn text_is_as_defined(
  syntax: Syntax,
  compact: Compact,
  tokens: [Token],
  pieces: [Piece],
  source_size: Int,
  index: Int,
) {
  require 0 <= index <= tokens.size, are_pieces(tokens, pieces, source_size), compact.holds(tokens)
  require every i in 0..tokens.size {
    (compact.gap_after(tokens, i) == 1) == is_separated(syntax, pieces, i)
  }

  decreases tokens.size - index
  claim compact.text.bytes[compact.start_of(index)..] == compact_from(syntax, pieces, index)

  if index == tokens.size { return }
  text_is_as_defined(syntax, compact, tokens, pieces, source_size, index + 1)
}
