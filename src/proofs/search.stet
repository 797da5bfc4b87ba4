// The search decides a whole run at once, from just the start of what follows it. That gives the
// answers that spec/squeezing.stet defines.
part of gaps

spec fn joined(pieces: [Piece], start: Int, end: Int) -> [u8] {
  decreases max(end - start, 0)

  if 0 <= start < end <= pieces.size {
    pieces[start].text + joined(pieces, start + 1, end)
  } else {
    []
  }
}

// As much of a text as the scanner may look at, if it comes after a token.
spec fn visible(scanner: Scanner, text: [u8]) -> [u8] { text[..min(scanner.lookahead, text.size)] }

spec fn all_touch(pieces: [Piece], start: Int, end: Int) -> Bool {
  0 <= start < end <= pieces.size and every i in start..end - 1 { touches_next(pieces, i) }
}

spec fn starts_with_run(syntax: Syntax, text: [u8], run: [Token], past: Past) -> Bool {
  decreases run.size

  first = run.first() else return true
  (first.kind is :line_break
      or lexemes.read(syntax, text, past) == :token(first.kind, first.text.size))
    and starts_with_run(
      syntax,
      text[min(first.text.size, text.size)..],
      run[1..],
      past.after(first.kind, first.text.bytes),
    )
}

proof fn run_is_tried_in_order(
  syntax: Syntax,
  tokens: [Token],
  pieces: [Piece],
  source_size: Int,
  start: Int,
  end: Int,
  following: [u8],
  past: Past,
) {
  spec text = joined(pieces, start, end) + following

  require are_pieces(tokens, pieces, source_size), all_touch(pieces, start, end)
  require follow_each_other(pieces, no_past()),
    syntax.patterns.size == 0 or past == pieces[start].past
  decreases end - start

  claim run_reads_back(syntax, pieces, end - 1, following)
    == (starts_with_run(syntax, text, tokens[start..end], past)
      and (not touches_next(pieces, start - 1) or run_reads_back(syntax, pieces, start - 1, text)))

  piece = pieces[start]
  only_patterns_look_back(syntax, text, past, piece.past)
  if start + 1 < end {
    later = past.after(piece.kind, piece.text)
    run_is_tried_in_order(syntax, tokens, pieces, source_size, start + 1, end, following, later)
  }
}

proof fn only_visible_text_matters(
  scanner: Scanner,
  pieces: [Piece],
  index: Int,
  a: [u8],
  b: [u8],
) {
  require 0 <= index < pieces.size, visible(scanner, a) == visible(scanner, b)
  decreases index
  claim run_reads_back(scanner.syntax, pieces, index, a)
    == run_reads_back(scanner.syntax, pieces, index, b)

  if a.size < scanner.lookahead { return }

  piece = pieces[index]
  shared = piece.text.size + scanner.lookahead
  if piece.kind is not :line_break and reads_back(scanner.syntax, piece, a) {
    same_token(
      scanner,
      piece.text + a,
      piece.text + b,
      piece.past,
      shared,
      piece.kind,
      piece.text.size,
    )
  }

  if piece.kind is not :line_break and reads_back(scanner.syntax, piece, b) {
    same_token(
      scanner,
      piece.text + b,
      piece.text + a,
      piece.past,
      shared,
      piece.kind,
      piece.text.size,
    )
  }

  if index > 0 {
    only_visible_text_matters(scanner, pieces, index - 1, piece.text + a, piece.text + b)
  }
}

proof fn run_is_written_whole(syntax: Syntax, pieces: [Piece], start: Int, end: Int) {
  require all_touch(pieces, start, end)
  decreases end - start
  claim unwrapped_from(syntax, pieces, start)
    == joined(pieces, start, end) + unwrapped_after(syntax, pieces, end - 1)

  if start + 1 < end { run_is_written_whole(syntax, pieces, start + 1, end) }
}

// One pass of the search: what it decides about a run, and what it keeps for the run before.
proof fn pass_is_right(
  scanner: Scanner,
  tokens: [Token],
  pieces: [Piece],
  source_size: Int,
  start: Int,
  end: Int,
  following: [u8],
  past: Past,
) {
  spec syntax = scanner.syntax
  spec run = joined(pieces, start, end)

  require are_pieces(tokens, pieces, source_size), all_touch(pieces, start, end)
  require not touches_next(pieces, start - 1), not touches_next(pieces, end - 1)
  require follow_each_other(pieces, no_past()),
    syntax.patterns.size == 0 or past == past_of(tokens[..start])
  require following == visible(scanner, unwrapped_from(syntax, pieces, end))

  claim is_separated(syntax, pieces, end - 1)
    == (end < tokens.size
      and not starts_with_run(syntax, run + following, tokens[start..end], past))
  claim visible(scanner, unwrapped_from(syntax, pieces, start))
    == if is_separated(syntax, pieces, end - 1) {
      visible(scanner, run + [separator_after(tokens[end - 1].kind)] + following)
    } else {
      visible(scanner, run + following)
    }

  rest = unwrapped_from(syntax, pieces, end)
  scanned.past_is_that_of_the_tokens(tokens, pieces, source_size, start)
  run_is_tried_in_order(syntax, tokens, pieces, source_size, start, end, following, past)
  only_visible_text_matters(scanner, pieces, end - 1, following, rest)
  run_is_written_whole(syntax, pieces, start, end)
}
