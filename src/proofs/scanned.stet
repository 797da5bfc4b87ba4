// What the other proofs need to know of a text's tokens, stated for each token and its neighbor.
import ../spec/forms { is_line_end, line_end }
import ../spec/lexemes
import ../spec/scanning { Piece, matters_after, pieces_of }
import ../spec/squeezing { reads_back }
import ../syntax { Syntax }
import ./boundaries

pub spec fn are_scanned(syntax: Syntax, pieces: [Piece], break_matters: Bool) -> Bool {
  every i, piece in pieces {
    if pieces.get(i - 1) is some(before) {
      is_token(syntax, piece, before.break_matters)
        and is_first_in(before.rest, piece, before.break_matters)
    } else {
      is_token(syntax, piece, break_matters)
    }
  }
}

pub spec fn is_token(syntax: Syntax, piece: Piece, mattered_before: Bool) -> Bool {
  piece.break_matters == matters_after(syntax.line_breaks, piece.kind, piece.text, mattered_before)
    and if piece.kind is :line_break {
      mattered_before and piece.text == ['\n']
    } else {
      piece.size == piece.text.size
        and piece.size > 0
        and not piece.text[0].is_space()
        and reads_back(syntax, piece, piece.rest)
    }
}

pub spec fn is_first_in(text: [u8], piece: Piece, break_matters: Bool) -> Bool {
  gap = text.size - piece.size - piece.rest.size
  if piece.kind is :line_break { return gap >= 0 }

  (gap > 0 or text == piece.text + piece.rest)
    and not (break_matters and text.size > 0 and is_line_end(text[0]))
}

pub spec fn matters_before(pieces: [Piece], index: Int) -> Bool {
  pieces.get(index - 1)?.break_matters else false
}

pub proof fn pieces_are_scanned(syntax: Syntax, text: [u8], break_matters: Bool) {
  spec pieces = pieces_of(syntax, text, break_matters)

  require every rule in lexemes.rules_of(syntax) { rule.is_valid() }
  decreases text.size

  claim are_scanned(syntax, pieces, break_matters)
  claim if pieces.first() is some(first) { is_first_in(text, first, break_matters) }

  if lexemes.read(syntax, text) is :token(_, size) {
    pieces_are_scanned(syntax, text[size..], pieces[0].break_matters)
  } else if lexemes.read(syntax, text) is :dropped(size) {
    if break_matters and line_end(text, 0) < size {
      boundaries.line_ending_is_whole(syntax, text, size)
      pieces_are_scanned(syntax, text[size..], false)
    } else {
      pieces_are_scanned(syntax, text[size..], break_matters)
    }
  }
}
