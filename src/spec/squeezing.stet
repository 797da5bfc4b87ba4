// Defines the unwrapped text, which has its needless gaps closed but takes no account of a width.
// The real search looks only a few bytes past each gap, and this looks at all the text that
// follows.
import ../syntax { Syntax }
import ../token { separator_after }
import ./lexemes
import ./scanning { Piece }

// The unwrapped text from the token at an index to the end.
pub spec fn unwrapped_from(syntax: Syntax, pieces: [Piece], index: Int) -> [u8] {
  decreases max(pieces.size - index, 0)

  piece = pieces.get(index) else return []
  rest = unwrapped_from(syntax, pieces, index + 1)
  if needs_separator(syntax, pieces, index, rest) {
    piece.text + ([separator_after(piece.kind)] + rest)
  } else {
    piece.text + rest
  }
}

// The unwrapped text after the token at an index, including any separator.
pub spec fn unwrapped_after(syntax: Syntax, pieces: [Piece], index: Int) -> [u8] {
  require 0 <= index < pieces.size
  claim unwrapped_from(syntax, pieces, index) == pieces[index].text + result

  rest = unwrapped_from(syntax, pieces, index + 1)
  if is_separated(syntax, pieces, index) {
    [separator_after(pieces[index].kind)] + rest
  } else {
    rest
  }
}

pub spec fn is_separated(syntax: Syntax, pieces: [Piece], index: Int) -> Bool {
  needs_separator(syntax, pieces, index, unwrapped_from(syntax, pieces, index + 1))
}

pub spec fn needs_separator(syntax: Syntax, pieces: [Piece], index: Int, following: [u8]) -> Bool {
  0 <= index < pieces.size - 1
    and not touches_next(pieces, index)
    and not run_reads_back(syntax, pieces, index, following)
}

// With this text after it, a token reads as itself, and so do those before it in its run.
pub spec fn run_reads_back(syntax: Syntax, pieces: [Piece], index: Int, following: [u8]) -> Bool {
  require 0 <= index < pieces.size
  decreases index

  reads_back(syntax, pieces[index], following)
    and (not touches_next(pieces, index - 1)
      or run_reads_back(syntax, pieces, index - 1, pieces[index].text + following))
}

pub spec fn reads_back(syntax: Syntax, piece: Piece, following: [u8]) -> Bool {
  piece.kind is :line_break
    or lexemes.read(syntax, piece.text + following, piece.past)
      == :token(piece.kind, piece.text.size)
}

pub spec fn touches_next(pieces: [Piece], index: Int) -> Bool {
  0 <= index < pieces.size - 1
    and pieces[index].rest.size == pieces[index + 1].size + pieces[index + 1].rest.size
}
