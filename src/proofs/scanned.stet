// What the other proofs need to know of a text's tokens, stated for each token and its neighbor.
import ../spec/contexts { Past, no_past, past_of }
import ../spec/forms { is_line_end, line_end }
import ../spec/lexemes
import ../spec/scanning { Piece, are_pieces, break_matters, past_after_lexeme, pieces_of }
import ../spec/squeezing { reads_back }
import ../syntax { Syntax }
import ../token { Token }
import ./boundaries

pub spec fn are_scanned(syntax: Syntax, pieces: [Piece], past: Past) -> Bool {
  follow_each_other(pieces, past) and every i, piece in pieces {
    is_token(syntax, piece)
      and if pieces.get(i - 1) is some(before) { is_first_in(syntax, before.rest, piece) }
  }
}

pub spec fn follow_each_other(pieces: [Piece], past: Past) -> Bool {
  every i, piece in pieces { piece.past == (pieces.get(i - 1)?.past_after() else past) }
}

pub spec fn is_token(syntax: Syntax, piece: Piece) -> Bool {
  if piece.kind is :line_break {
    break_matters(syntax.line_breaks, piece.past) and piece.text == ['\n']
  } else {
    piece.size == piece.text.size
      and piece.size > 0
      and not piece.text[0].is_space()
      and reads_back(syntax, piece, piece.rest)
  }
}

pub spec fn is_first_in(syntax: Syntax, text: [u8], piece: Piece) -> Bool {
  gap = text.size - piece.size - piece.rest.size
  if piece.kind is :line_break { return gap >= 0 }

  (gap > 0 or text == piece.text + piece.rest)
    and not (break_matters(syntax.line_breaks, piece.past)
      and text.size > 0
      and is_line_end(text[0]))
}

pub spec fn past_before(pieces: [Piece], index: Int) -> Past {
  pieces.get(index - 1)?.past_after() else no_past()
}

pub proof fn pieces_follow_each_other(syntax: Syntax, text: [u8], past: Past) {
  decreases text.size
  claim follow_each_other(pieces_of(syntax, text, past), past)

  if lexemes.read(syntax, text, past) is :token(_, size) | :dropped(size) {
    pieces_follow_each_other(syntax, text[size..], past_after_lexeme(syntax, text, past))
  }
}

pub proof fn pieces_are_scanned(syntax: Syntax, text: [u8], past: Past) {
  spec pieces = pieces_of(syntax, text, past)

  require every rule in lexemes.rules_of(syntax) { rule.is_valid() }
  decreases text.size

  claim are_scanned(syntax, pieces, past)
  claim if pieces.first() is some(first) { is_first_in(syntax, text, first) }

  if lexemes.read(syntax, text, past) is :token(kind, size) {
    pieces_are_scanned(syntax, text[size..], past.after(kind, text[..size]))
  } else if lexemes.read(syntax, text, past) is :dropped(size) {
    if break_matters(syntax.line_breaks, past) and line_end(text, 0) < size {
      boundaries.line_ending_is_whole(syntax, text, past, size)
      pieces_are_scanned(syntax, text[size..], past.after(:line_break, ['\n']))
    } else {
      pieces_are_scanned(syntax, text[size..], past)
    }
  }
}

pub proof fn past_is_that_of_the_tokens(
  tokens: [Token],
  pieces: [Piece],
  source_size: Int,
  index: Int,
) {
  require are_pieces(tokens, pieces, source_size), follow_each_other(pieces, no_past())
  require 0 <= index < pieces.size
  decreases index
  claim pieces[index].past == past_of(tokens[..index])

  if index > 0 {
    past_is_that_of_the_tokens(tokens, pieces, source_size, index - 1)
  }
}
