// Splits text into tokens, by taking the longest match at each place.
part proofs/lookahead

import ./checks
import ./contest
import ./context { Context }
import ./errors { ScanError, ScanProblem }
import ./position { Position, line_ends }
import ./proofs/boundaries
import ./proofs/filler
import ./proofs/form_ends { agree }
import ./rule { Lexeme, Rule, longest_character }
import ./rule_index { RuleIndex }
import ./spec/between { break_matters_after, have_the_line_breaks, leave_only_filler }
import ./spec/contexts { Past, no_past }
import ./spec/forms { is_line_end }
import ./spec/lexemes { best_rule, rules_of, score }
import ./spec/scanning { Piece, are_pieces, pieces_of, unread }
import ./syntax { Syntax }
import ./token { Kind, Token, are_from }

pub type Scanner {
  pub readonly syntax: Syntax,
  index: RuleIndex,
  // If the text after a token changes how that token is read, this many bytes of it already do.
  pub readonly lookahead: Size,
}
  claim @syntax.line_breaks.is_valid() and @syntax.words.is_valid()
  claim every form in @syntax.patterns { form.is_valid() and form.open.size <= @lookahead }
  claim @lookahead >= longest_character
  claim every rule in rules_of(@syntax) { rule.is_valid() and rule.lookahead() <= @lookahead }
  claim @index.rules == rules_of(@syntax)

pub fn Scanner.new(syntax: Syntax) -> Scanner {
  claim if succeeds { result.syntax == syntax }

  index = checks.check_and_index(syntax)
  longest_opener = syntax.patterns.map(form => form.open.size).max() else 0
  Scanner { syntax, lookahead: max(index.lookahead, longest_opener), index }
}

pub fn Scanner.scan(self, source: Str) -> List<Token> fails ScanError {
  from source
  spec pieces = pieces_of(@syntax, source.bytes, no_past())
  spec refused = unread(@syntax, source.bytes, no_past())
  claim never panics
  claim terminates
  claim if succeeds { are_from(result, source.bytes) }
  claim if succeeds { are_pieces(result, pieces, source.size) }
  claim if succeeds {
    leave_only_filler(result, @syntax.comments, source.bytes, source.size)
  }

  claim if succeeds {
    have_the_line_breaks(result, @syntax.line_breaks, source.bytes, source.size)
  }

  claim fails == (refused.text.size > 0)
  claim if fails error {
    error.position.offset == source.size - refused.text.size
      and Position.of(source, error.position.offset) == error.position
      and lexemes.read(@syntax, refused.text, refused.past) == :refused(error.problem)
  }

  var tokens = List<Token>(), at = 0, break_matters = false, context = Context {}
  spec var found: List<Piece> = []
  spec var past = no_past()
  while at < source.size {
    invariant source.is_boundary(at) and tokens.size <= at
    invariant are_from(tokens, source.bytes)
    invariant if tokens.last() is some(last) { last.end() <= at }
    invariant are_pieces(tokens, found, source.size)
    invariant pieces == found + pieces_of(@syntax, source.bytes[at..], past)
    invariant leave_only_filler(tokens, @syntax.comments, source.bytes, at)
    invariant break_matters == break_matters_after(tokens, @syntax.line_breaks)
    invariant break_matters == scanning.break_matters(@syntax.line_breaks, past)
    invariant have_the_line_breaks(tokens, @syntax.line_breaks, source.bytes, at)
    invariant refused == unread(@syntax, source.bytes[at..], past)
    invariant if @has_patterns() { context.past() == past }

    proof only_patterns_look_back(@syntax, source.bytes[at..], context.past(), past)

    lexeme = @read(source.bytes[at..], context) catch problem {
      position = Position.of(source, at) else panic("a lexeme starts between characters")
      fail ScanError { problem, position }
    }

    proof boundaries.lexeme_is_whole(@syntax, source.bytes[at..], past, lexeme.size)
    proof if lexeme.kind is none {
      filler.only_filler_is_dropped(@syntax, tokens, source.bytes, at, past, lexeme.size)
      boundaries.line_ending_is_whole(@syntax, source.bytes[at..], past, lexeme.size)
    }

    text = source.slice(at, at + lexeme.size) else panic("a lexeme is made of whole characters")
    if lexeme.kind is some(kind) {
      token = Token { kind, text, start: at }
      break_matters = @syntax.line_breaks.matters_after(kind, text, break_matters)
      if @has_patterns() { context = context.after(token) }
      tokens.push(token)
      spec found += [
        Piece {
          kind,
          text: text.bytes,
          size: text.size,
          rest: source.bytes[at + text.size..],
          past,
        },
      ]
    } else if break_matters and text.bytes.find_in(line_ends) is some(offset) {
      is_cr_lf = source.bytes[at + offset..].starts_with("\r\n")
      tokens.push(Token { kind: :line_break, text: "\n", start: at + offset, is_cr_lf })
      spec found += [scanning.first_line_break(source.bytes[at + offset..], past)]
      break_matters = false
      context.is_after_break = true
    }

    spec past = scanning.past_after_lexeme(@syntax, source.bytes[at..], past)
    at += text.size

    // Without these, the proof needs a saved search, which `stet add` wouldn't copy.
    prove break_matters == scanning.break_matters(@syntax.line_breaks, past)
    prove pieces == found + pieces_of(@syntax, source.bytes[at..], past)
  }

  tokens
}

// Reads the lexeme at the start of the text. Of what came before, only the context makes a
// difference.
pub fn Scanner.read(self, text: [u8], context: Context) -> Lexeme fails ScanProblem {
  require text.size > 0
  claim if succeeds { 0 < result.size <= text.size }
  claim if succeeds {
    lexemes.read(@syntax, text, context.past()) == result.reading()
  }

  claim if fails problem {
    lexemes.read(@syntax, text, context.past()) == :refused(problem)
  }

  if text[0].is_space() {
    return Lexeme { kind: none, size: text.size - text.trim_start().size }
  }

  if @has_patterns() {
    contest.read_winner(@syntax, @index, text, context)
  } else {
    @index.read_longest(text, with_operators: true)
  }
}

// Without patterns, the context makes no difference.
pub fn Scanner.has_patterns(self) -> Bool { not @syntax.patterns.is_empty() }
