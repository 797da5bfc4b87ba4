// Nothing but the wrapping depends on the width.
import ../spec/contexts { Past }
import ../spec/lexemes
import ../spec/scanning { Piece, past_after_lexeme, pieces_of, unread }
import ../spec/squeezing { compact_from, run_reads_back }
import ../syntax { Syntax }

pub spec fn without_width(syntax: Syntax) -> Syntax { Syntax { ..syntax, line_width: none } }

pub proof fn same_reading(syntax: Syntax, text: [u8], past: Past) {
  claim lexemes.read(without_width(syntax), text, past) == lexemes.read(syntax, text, past)

  prove lexemes.rules_of(without_width(syntax)) == lexemes.rules_of(syntax)
}

pub proof fn same_scan(syntax: Syntax, text: [u8], past: Past) {
  decreases text.size
  claim pieces_of(without_width(syntax), text, past) == pieces_of(syntax, text, past)
  claim unread(without_width(syntax), text, past) == unread(syntax, text, past)

  same_reading(syntax, text, past)
  if lexemes.read(syntax, text, past) is :token(_, size) | :dropped(size) {
    same_scan(syntax, text[size..], past_after_lexeme(syntax, text, past))
  }
}

pub proof fn same_compact_text(syntax: Syntax, pieces: [Piece], index: Int) {
  decreases max(pieces.size - index, 0)
  claim compact_from(without_width(syntax), pieces, index) == compact_from(syntax, pieces, index)

  if not 0 <= index < pieces.size { return }
  same_compact_text(syntax, pieces, index + 1)
  same_run(syntax, pieces, index, compact_from(syntax, pieces, index + 1))
}

proof fn same_run(syntax: Syntax, pieces: [Piece], index: Int, following: [u8]) {
  require 0 <= index < pieces.size
  decreases index
  claim run_reads_back(without_width(syntax), pieces, index, following)
    == run_reads_back(syntax, pieces, index, following)

  same_reading(syntax, pieces[index].text + following, pieces[index].past)
  if index > 0 {
    same_run(syntax, pieces, index - 1, pieces[index].text + following)
  }
}
