// Nothing but the wrapping depends on the width.
import ../spec/contexts { Past }
import ../spec/lexemes
import ../spec/scanning { Piece }
import ../spec/squeezing { unwrapped_from }
import ../syntax { Syntax }

spec fn without_width(syntax: Syntax) -> Syntax { Syntax { ..syntax, line_width: none } }

pub proof fn width_changes_no_reading(syntax: Syntax, text: [u8], past: Past) {
  claim lexemes.read(without_width(syntax), text, past) == lexemes.read(syntax, text, past)
}

pub proof fn same_unwrapped_text(syntax: Syntax, pieces: [Piece], index: Int) {
  decreases max(pieces.size - index, 0)
  claim unwrapped_from(without_width(syntax), pieces, index)
    == unwrapped_from(syntax, pieces, index)

  if not 0 <= index < pieces.size { return }
  same_unwrapped_text(syntax, pieces, index + 1)
}
