// The compact text scans to the same tokens as the original.
import ../scanner { Scanner, line_comment_ends_its_line, same_token }
import ../spec/contexts { Past, no_past }
import ../spec/forms { is_line_end }
import ../spec/lines { compact_text }
import ../spec/scanning { Piece, break_matters, first_line_break, pieces_of, unread }
import ../spec/squeezing { unwrapped_from, is_separated, run_reads_back, touches_next }
import ../syntax { Syntax }
import ./form_ends { agree }
import ./scanned { are_scanned, past_before }
import ./token_by_token {
  separator, compact_text_after, compact_text_from, wrapping_changes_no_reading,
}

// The same tokens, as they stand in the compact text.
pub spec fn moved(syntax: Syntax, pieces: [Piece]) -> List<Piece> {
  opaque

  claim result.size == pieces.size
  claim every i, piece in pieces {
    result[i]
      == Piece { ..piece, size: piece.text.size, rest: compact_text_after(syntax, pieces, i) }
  }

  range_list(0, pieces.size).map(i => Piece {
    ..pieces[i],
    size: pieces[i].text.size,
    rest: compact_text_after(syntax, pieces, i),
  })
}

pub proof fn compact_text_scans_back(scanner: Scanner, source: [u8]) {
  spec pieces = pieces_of(scanner.syntax, source, no_past())
  spec text = compact_text(scanner.syntax, pieces)

  claim unread(scanner.syntax, text, no_past()).text.size == 0
  claim pieces_of(scanner.syntax, text, no_past()) == moved(scanner.syntax, pieces)

  token_by_token.applies_to_source(scanner, source)
  scans_back_from(scanner, pieces, 0)
}

proof fn scans_back_from(scanner: Scanner, pieces: [Piece], index: Int) {
  spec syntax = scanner.syntax
  spec text = compact_text_from(syntax, pieces, index)

  require are_scanned(syntax, pieces, no_past()), 0 <= index <= pieces.size
  decreases pieces.size - index

  claim unread(syntax, text, past_before(pieces, index)).text.size == 0
  claim pieces_of(syntax, text, past_before(pieces, index)) == moved(syntax, pieces)[index..]

  if index == pieces.size { return }
  piece = pieces[index]
  rest = compact_text_from(syntax, pieces, index + 1)
  following = compact_text_after(syntax, pieces, index)

  scans_back_from(scanner, pieces, index + 1)
  token_reads_back(scanner, pieces, index)
  separator_is_no_token(scanner, pieces, index, rest)
  prove text[..piece.text.size] == piece.text and text[piece.text.size..] == following
  if piece.kind is :line_break { one_space(syntax, '\n', rest, piece.past) }

  prove pieces_of(syntax, text, past_before(pieces, index))
    == [moved(syntax, pieces)[index]] + pieces_of(syntax, rest, piece.past_after())
}

// A token reads as itself where it stands in the compact text. If the gap after its run is closed,
// that's why it was closed. Otherwise the run is as it was in the source, and then there's a space.
proof fn token_reads_back(scanner: Scanner, pieces: [Piece], index: Int) {
  spec following = compact_text_after(scanner.syntax, pieces, index)

  require are_scanned(scanner.syntax, pieces, no_past()), 0 <= index < pieces.size
  decreases pieces.size - index

  claim run_reads_back(scanner.syntax, pieces, index, following)

  if touches_next(pieces, index) {
    token_reads_back(scanner, pieces, index + 1)
  } else if index + 1 == pieces.size or is_separated(scanner.syntax, pieces, index) {
    whitespace_ends_a_run(scanner, pieces, index, following, 0)
  } else {
    wrapping_changes_no_reading(scanner, pieces, index)
  }
}

// What follows is `shared` bytes of what followed in the source, and then whitespace or nothing.
proof fn whitespace_ends_a_run(
  scanner: Scanner,
  pieces: [Piece],
  index: Int,
  following: [u8],
  shared: Int,
) {
  require are_scanned(scanner.syntax, pieces, no_past()), 0 <= index < pieces.size
  require agree(pieces[index].rest, following, shared, shared, 1)
  require pieces[index].kind != :line_comment or following.size == 0 or following[0] == '\n'
  decreases index
  claim run_reads_back(scanner.syntax, pieces, index, following)

  piece = pieces[index]
  size = piece.text.size
  if piece.kind is not :line_break {
    same_token(
      scanner,
      piece.text + piece.rest,
      piece.text + following,
      piece.past,
      size + shared,
      piece.kind,
      size,
    )
  }

  if touches_next(pieces, index - 1) {
    // Only a line break can touch the end of a line comment.
    before = pieces[index - 1]
    if before.kind is :line_comment {
      line_comment_ends_its_line(
        scanner.syntax,
        before.text + before.rest,
        before.past,
        before.text.size,
      )
    }

    whitespace_ends_a_run(
      scanner,
      pieces,
      index - 1,
      piece.text + following,
      if piece.kind is :line_break { 0 } else { size + shared },
    )
  }
}

// No separator stands beside a line break, and none is read as one.
pub proof fn separator_is_no_token(scanner: Scanner, pieces: [Piece], index: Int, rest: [u8]) {
  spec syntax = scanner.syntax
  spec piece = pieces[index]
  spec text = [separator(syntax, pieces, index)] + rest

  require are_scanned(syntax, pieces, no_past()), 0 <= index < pieces.size

  claim if is_separated(syntax, pieces, index) {
    piece.kind != :line_break and pieces[index + 1].kind != :line_break
  }

  claim if is_separated(syntax, pieces, index) and not starts_with_space(rest) {
    unread(syntax, text, piece.past_after()) == unread(syntax, rest, piece.past_after())
      and pieces_of(syntax, text, piece.past_after()) == pieces_of(syntax, rest, piece.past_after())
  }

  if not is_separated(syntax, pieces, index) { return }
  following = unwrapped_from(syntax, pieces, index + 1)
  if pieces[index + 1].kind is :line_break {
    whitespace_ends_a_run(scanner, pieces, index, following, 0)
  }

  if piece.kind is :line_break and index > 0 {
    whitespace_ends_a_run(scanner, pieces, index - 1, piece.text + following, 0)
  }

  if piece.kind is :line_comment {
    line_comment_ends_its_line(syntax, piece.text + piece.rest, piece.past, piece.text.size)

    // If the end of its line mattered, the next token would be a line break.
    prove not break_matters(syntax.line_breaks, piece.past_after())
  }
}

pub spec fn starts_with_space(text: [u8]) -> Bool { text.size > 0 and text[0].is_space() }

proof fn one_space(syntax: Syntax, space: u8, rest: [u8], past: Past) {
  spec is_break = break_matters(syntax.line_breaks, past) and is_line_end(space)
  spec later = if is_break { past.after(:line_break, ['\n']) } else { past }

  require space.is_space(), not starts_with_space(rest)

  claim unread(syntax, [space] + rest, past) == unread(syntax, rest, later)
  claim pieces_of(syntax, [space] + rest, past)
    == if is_break {
      [first_line_break([space] + rest, past)] + pieces_of(syntax, rest, later)
    } else {
      pieces_of(syntax, rest, later)
    }
}
