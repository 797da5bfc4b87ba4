// Taking any one byte of whitespace out of the compact text changes its tokens.
//
// The search only shows that some token would be misread where it stands. The shorter text could
// still have the same tokens in other places, if it opened a comment that was then dropped. But the
// tokens need all of the text's ink, meaning its bytes that aren't whitespace, so none is dropped.
import ../scanner { Scanner }
import ../spec/contexts { Past, no_past }
import ../spec/lexemes
import ../spec/lines { compact_text }
import ../spec/scanning { Piece, past_after_lexeme, pieces_of }
import ../spec/squeezing { is_separated, run_reads_back, touches_next }
import ../syntax { Syntax }
import ./same_tokens { separator_is_no_token, starts_with_space }
import ./scanned { are_scanned, past_before }
import ./token_by_token { separator, compact_text_from, wrapping_changes_no_reading }

pub spec fn are_same_tokens(left: [Piece], right: [Piece]) -> Bool {
  left.size == right.size
    and every i, piece in left { piece.kind == right[i].kind and piece.text == right[i].text }
}

pub proof fn no_space_can_go(scanner: Scanner, source: [u8], at: Int) {
  spec pieces = pieces_of(scanner.syntax, source, no_past())
  spec text = compact_text(scanner.syntax, pieces)

  require 0 <= at < text.size, text[at].is_space()

  claim not are_same_tokens(pieces_of(scanner.syntax, text.without(at), no_past()), pieces)

  token_by_token.applies_to_source(scanner, source)
  none_can_go_from(scanner, pieces, 0, at)
  text_has_just_the_tokens_ink(scanner.syntax, pieces, 0)
}

// The text has the tokens from an index on and no other ink, and doesn't disturb the run before it.
spec fn could_stand_in(syntax: Syntax, pieces: [Piece], index: Int, text: [u8]) -> Bool {
  require 0 <= index <= pieces.size

  are_same_tokens(pieces_of(syntax, text, past_before(pieces, index)), pieces[index..])
    and ink(text) == total_ink(pieces[index..])
    and (not touches_next(pieces, index - 1) or run_reads_back(syntax, pieces, index - 1, text))
}

proof fn none_can_go_from(scanner: Scanner, pieces: [Piece], index: Int, at: Int) {
  spec syntax = scanner.syntax
  spec text = compact_text_from(syntax, pieces, index)

  require are_scanned(syntax, pieces, no_past()), 0 <= index < pieces.size
  require 0 <= at < text.size, text[at].is_space()
  decreases (pieces.size - index, text.size - at)

  claim not could_stand_in(syntax, pieces, index, text.without(at))

  shorter = text.without(at)
  if not could_stand_in(syntax, pieces, index, shorter) { return }

  size = pieces[index].text.size
  rest = compact_text_from(syntax, pieces, index + 1)
  separator_is_no_token(scanner, pieces, index, rest)

  if pieces[index].kind is :line_break and at > 0 {
    prove shorter == ['\n'] + rest.without(at - 1)
    line_break_is_in_place(syntax, pieces, index, rest.without(at - 1))
  } else {
    token_is_in_place(syntax, pieces, index, shorter)
  }

  // A token only survives losing a byte if the next byte is the same, and so could go instead.
  if at < size {
    prove text[at + 1] == text[at]
    prove text.without(at + 1) == shorter
    none_can_go_from(scanner, pieces, index, at + 1)
    return
  }

  if not is_separated(syntax, pieces, index) {
    none_can_go_from(scanner, pieces, index + 1, at - size)
  } else if at > size {
    later = rest.without(at - size - 1)
    prove shorter[size..] == [separator(syntax, pieces, index)] + later
    prove not starts_with_space(later)
    separator_is_no_token(scanner, pieces, index, later)
    prove could_stand_in(syntax, pieces, index + 1, later)
    none_can_go_from(scanner, pieces, index + 1, at - size - 1)
  } else {
    // It's this token's separator that went, and that was kept because the run doesn't read back.
    prove shorter[size..] == rest
    wrapping_changes_no_reading(scanner, pieces, index)
  }
}

proof fn token_is_in_place(syntax: Syntax, pieces: [Piece], index: Int, text: [u8]) {
  spec size = pieces[index].text.size

  require are_scanned(syntax, pieces, no_past()), 0 <= index < pieces.size
  require could_stand_in(syntax, pieces, index, text), not starts_with_space(text)

  claim pieces[index].kind != :line_break and text.starts_with(pieces[index].text)
  claim run_reads_back(syntax, pieces, index, text[size..])
  claim could_stand_in(syntax, pieces, index + 1, text[size..])

  found = pieces_of(syntax, text, past_before(pieces, index))
  same_tokens_have_the_same_ink(found, pieces[index..])
  scanning_adds_no_ink(syntax, text, past_before(pieces, index))

  // There's no ink to spare for a comment in front of the token.
  prove lexemes.read(syntax, text, pieces[index].past) == :token(pieces[index].kind, size)
}

proof fn line_break_is_in_place(syntax: Syntax, pieces: [Piece], index: Int, rest: [u8]) {
  require are_scanned(syntax, pieces, no_past()), pieces.get(index)?.kind == :line_break
  require could_stand_in(syntax, pieces, index, ['\n'] + rest), not starts_with_space(rest)
  claim could_stand_in(syntax, pieces, index + 1, rest)
}

spec fn ink(text: [u8]) -> Int { text.count(byte => not byte.is_space()) }

spec fn total_ink(pieces: [Piece]) -> Int { pieces.sum(piece => ink(piece.text)) }

proof fn scanning_adds_no_ink(syntax: Syntax, text: [u8], past: Past) {
  spec kept = total_ink(pieces_of(syntax, text, past))

  decreases text.size

  claim kept <= ink(text)
  claim if lexemes.read(syntax, text, past) is :dropped(_) and not starts_with_space(text) {
    kept < ink(text)
  }

  if lexemes.read(syntax, text, past) is :token(kind, size) {
    scanning_adds_no_ink(syntax, text[size..], past.after(kind, text[..size]))
  } else if lexemes.read(syntax, text, past) is :dropped(size) {
    prove starts_with_space(text) or ink(text[..size]) > 0
    scanning_adds_no_ink(syntax, text[size..], past_after_lexeme(syntax, text, past))
  }
}

proof fn text_has_just_the_tokens_ink(syntax: Syntax, pieces: [Piece], index: Int) {
  require 0 <= index <= pieces.size
  decreases pieces.size - index
  claim ink(compact_text_from(syntax, pieces, index)) == total_ink(pieces[index..])

  if index < pieces.size { text_has_just_the_tokens_ink(syntax, pieces, index + 1) }
}

proof fn same_tokens_have_the_same_ink(left: [Piece], right: [Piece]) {
  require are_same_tokens(left, right)
  claim total_ink(left) == total_ink(right)
}
