// Removes whitespace and comments from text under a declared token syntax, and keeps a separator
// only where the tokens would otherwise read differently.

pub module

must only panic explicitly

import ./src/comments
import ./src/compact
import ./src/errors
import ./src/gaps
import ./src/line_breaks
import ./src/locator
import ./src/numbers
import ./src/patterns
import ./src/position
import ./src/proofs/any_markers
import ./src/proofs/any_width
import ./src/proofs/comment_ends { line_comments_end_clearly }
import ./src/proofs/layout
import ./src/proofs/needed_spaces
import ./src/proofs/pattern_places
import ./src/proofs/same_tokens
import ./src/proofs/scanned
import ./src/proofs/second_squeeze
import ./src/proofs/token_by_token
import ./src/scanner { Scanner }
import ./src/spec/between { have_the_line_breaks, leave_only_filler }
import ./src/spec/code { code_of, without_markers }
import ./src/spec/contexts { no_past }
import ./src/spec/lexemes
import ./src/spec/lines { compact_text, offset_of }
import ./src/spec/places { are_in_place }
import ./src/spec/scanning { are_pieces, pieces_of, unread }
import ./src/strings
import ./src/syntax
import ./src/token
import ./src/words

// For declaring a notation.
pub type Syntax = syntax.Syntax
pub type WordForm = words.WordForm
pub type NumberForm = numbers.NumberForm
pub type Fraction = numbers.Fraction
pub type StringForm = strings.StringForm
pub type CommentForm = comments.CommentForm
pub type PatternForm = patterns.PatternForm
pub type LineBreaks = line_breaks.LineBreaks

// The ASCII letters and digits, for building lists of characters.
pub const letters: Str = words.letters
pub const digits: Str = words.digits

// Results.
pub type Compact = compact.Compact
pub type Mapping = compact.Mapping
pub type Token = token.Token
pub type Kind = token.Kind
pub type Position = position.Position
pub type Locator = locator.Locator

// Failures.
pub type InvalidSyntax = errors.InvalidSyntax
pub type SyntaxProblem = errors.SyntaxProblem
pub type ScanError = errors.ScanError
pub type ScanProblem = errors.ScanProblem

// A syntax that has been checked and prepared. Make one, and use it for any number of texts.
pub type Squeezer { scanner: Scanner }

pub spec fn Squeezer.declared(self) -> Syntax { @scanner.syntax }

pub fn Squeezer.new(declared: Syntax) -> Squeezer fails InvalidSyntax {
  claim never panics
  claim terminates
  claim if succeeds { result.declared() == declared }

  Squeezer { scanner: Scanner.new(declared) }
}

// Returns the text with every needless gap closed, and its long lines wrapped if the syntax has a
// width. It fails exactly when `scan` does.
pub fn Squeezer.squeeze(self, source: Str) -> Compact fails ScanError {
  spec pieces = pieces_of(@declared(), source.bytes, no_past())

  claim never panics
  claim terminates
  claim fails == (unread(@declared(), source.bytes, no_past()).text.size > 0)
  claim if @scan(source) returns _ { succeeds }
  claim if fails error { @scan(source) fails scan_error and error == scan_error }
  claim if succeeds { result.holds(@scan(source)) }
  claim if succeeds { result.opens_no_gap(@scan(source)) }
  claim if succeeds { result.text.size <= source.size }
  claim if succeeds { result.text.bytes == compact_text(@declared(), pieces) }
  claim if succeeds {
    every i, mapping in result.map { mapping.compact == offset_of(@declared(), pieces, i) }
  }

  // No line is too long if it has a space that could be wrapped, and none is wrapped needlessly.
  claim if succeeds {
    match @declared().line_width {
      some(width) => result.is_wrapped(@scan(source), @declared().line_breaks, width)
      none => result.is_unwrapped(@scan(source))
    }
  }

  tokens = @scan(source)
  var squeezed =
    compact.lay_out(tokens, gaps.find_needed(@scanner, tokens, proof_only(source.bytes)))

  proof layout.nothing_moves_later(squeezed, tokens, source.bytes, tokens.size)
  proof layout.unwrapped_text_is_as_defined(@declared(), squeezed, tokens, pieces, source.size, 0)

  if @scanner.syntax.line_width is some(width) {
    proof scanned.pieces_are_scanned(@declared(), source.bytes, no_past())
    proof layout.spaces_are_as_defined(
      @declared(),
      squeezed,
      tokens,
      pieces,
      source.size,
      tokens.size,
    )
    compact.wrap(edit squeezed, tokens, @scanner.syntax.line_breaks, width)
  }

  squeezed
}

// Returns the tokens of a text, which are what squeezing preserves.
pub fn Squeezer.scan(self, source: Str) -> List<Token> fails ScanError {
  from source
  spec refused = unread(@declared(), source.bytes, no_past())

  claim never panics
  claim terminates

  // The tokens are pieces of the source, and all the rest is whitespace and unprotected comments.
  claim if succeeds { token.are_from(result, source.bytes) }
  claim if succeeds {
    leave_only_filler(result, @declared().comments, source.bytes, source.size)
  }

  // No line break that matters is lost, and none is made up.
  claim if succeeds {
    have_the_line_breaks(result, @declared().line_breaks, source.bytes, source.size)
  }

  // Where a pattern may open and its opener comes next, it's never taken for operators. No pattern
  // is found anywhere else, and none takes in the end of its line.
  claim if succeeds { are_in_place(result, @declared(), source.bytes) }

  // The tokens are those that the declaration defines, and so is any refusal.
  claim if succeeds {
    are_pieces(result, pieces_of(@declared(), source.bytes, no_past()), source.size)
  }

  claim fails == (refused.text.size > 0)
  claim if fails error {
    error.position.offset == source.size - refused.text.size
      and Position.of(source, error.position.offset) == error.position
      and lexemes.read(@declared(), refused.text, refused.past) == :refused(error.problem)
  }

  tokens = @scanner.scan(source)
  proof pattern_places.tokens_are_in_place(@scanner, tokens, source.bytes)
  tokens
}

// The compact text scans, and to the same tokens. Those include strings, patterns, protected
// comments and the line breaks that matter.
pub proof fn squeezing_keeps_the_tokens(squeezer: Squeezer, source: Str) {
  claim if squeezer.squeeze(source) returns squeezed {
    token.are_same(squeezer.scan(source), squeezer.scan(squeezed.text))
  }

  same_tokens.compact_text_scans_back(squeezer.scanner, source.bytes)
}

pub proof fn squeezing_twice_changes_nothing(squeezer: Squeezer, source: Str) {
  claim if squeezer.squeeze(source) returns once { squeezer.squeeze(once.text).text == once.text }

  pieces = pieces_of(squeezer.declared(), source.bytes, no_past())
  same_tokens.compact_text_scans_back(squeezer.scanner, source.bytes)
  second_squeeze.compact_text_is_settled(squeezer.declared(), pieces)
}

// The size, the map and every refusal are the same as with no width. Both texts hold their tokens
// where that map says, so the spaces that differ are between tokens.
pub proof fn a_width_only_turns_spaces_into_line_feeds(
  plain: Squeezer,
  narrow: Squeezer,
  source: Str,
) {
  require plain.declared() == Syntax { ..narrow.declared(), line_width: none }

  claim if plain.squeeze(source) fails error {
    narrow.squeeze(source) fails same_error and same_error == error
  }

  claim if plain.squeeze(source) returns unwrapped {
    narrow.squeeze(source) returns wrapped
      and wrapped.map == unwrapped.map
      and wrapped.original_end == unwrapped.original_end
      and wrapped.text.size == unwrapped.text.size
      and every at, byte in unwrapped.text.bytes {
        wrapped.text[at] == byte or (byte == ' ' and wrapped.text[at] == '\n')
      }
  }

  syntax = narrow.declared()
  pieces = pieces_of(syntax, source.bytes, no_past())
  refused = unread(syntax, source.bytes, no_past())
  any_width.width_changes_no_reading(syntax, refused.text, refused.past)
  any_width.same_unwrapped_text(syntax, pieces, 0)
  token_by_token.is_the_compact_text(syntax, pieces)
  token_by_token.only_spaces_change(syntax, pieces, 0)
}

// Whichever comments are protected, the same words, numbers, operators, strings and patterns are
// read in the same places, and every refusal is the same.
pub proof fn protecting_a_comment_changes_no_code(one: Squeezer, other: Squeezer, source: Str) {
  require without_markers(one.declared()) == without_markers(other.declared())

  claim if one.scan(source) fails error {
    other.scan(source) fails same_error and same_error == error
  }

  claim if one.scan(source) returns tokens {
    other.scan(source) returns other_tokens and code_of(other_tokens) == code_of(tokens)
  }

  any_markers.same_code(one.declared(), source.bytes, no_past(), no_past(), source.size)
  any_markers.same_code(other.declared(), source.bytes, no_past(), no_past(), source.size)
  if one.scan(source) returns tokens and other.scan(source) returns other_tokens {
    any_markers.code_is_that_of_the_pieces(
      tokens,
      pieces_of(one.declared(), source.bytes, no_past()),
      source.size,
    )
    any_markers.code_is_that_of_the_pieces(
      other_tokens,
      pieces_of(other.declared(), source.bytes, no_past()),
      source.size,
    )
  }
}

// In a text that's accepted, each line comment ends at LF, at CR LF or at the end of the text.
// After its opener, it holds none of U+0085, U+2028 and U+2029.
pub proof fn readers_agree_where_comments_end(squeezer: Squeezer, source: Str) {
  claim if squeezer.scan(source) returns _ {
    line_comments_end_clearly(squeezer.declared(), source.bytes, no_past())
  }

  if unread(squeezer.declared(), source.bytes, no_past()).text.size == 0 {
    comment_ends.accepted_text_is_clear(squeezer.declared(), source.bytes, no_past())
  }
}

pub proof fn the_end_maps_past_the_last_token(squeezer: Squeezer, source: Str) {
  claim if squeezer.squeeze(source) returns squeezed {
    squeezed.original_offset(squeezed.text.size) == (squeezer.scan(source).last()?.end() else 0)
  }
}

// Without any one of its bytes of whitespace, the compact text is refused or has other tokens.
pub proof fn every_remaining_space_is_needed(
  squeezer: Squeezer,
  source: Str,
  at: Int,
  shorter: Str,
) {
  claim if squeezer.squeeze(source) returns squeezed
      and squeezed.text.get(at) is some(byte)
      and byte.is_space()
      and shorter.bytes == squeezed.text.bytes.without(at)
      and squeezer.scan(shorter) returns tokens {
    not token.are_same(tokens, squeezer.scan(source))
  }

  pieces = pieces_of(squeezer.declared(), source.bytes, no_past())
  if compact_text(squeezer.declared(), pieces).get(at) is some(byte) and byte.is_space() {
    needed_spaces.no_space_can_go(squeezer.scanner, source.bytes, at)
  }
}
