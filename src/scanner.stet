// Splits text into tokens, by taking the longest match at each place.
part proofs/lookahead

import ./checks
import ./contest
import ./context { Context, past_in }
import ./errors { ScanError, ScanProblem }
import ./line_breaks { LineBreaks }
import ./position { Position, line_ends }
import ./proofs/boundaries
import ./proofs/filler
import ./proofs/form_ends { agree }
import ./rule { Lexeme, Rule, longest_character }
import ./rule_index { RuleIndex }
import ./spec/between { break_matters_after, have_the_line_breaks, leave_only_filler }
import ./spec/contexts { Past, no_past, past_of }
import ./spec/forms { is_line_end }
import ./spec/lexemes { best_rule, rules_of, score }
import ./spec/scanning { Piece, are_pieces, pieces_of, unread }
import ./syntax { Syntax }
import ./token { Kind, Token, are_from }

pub type Scanner {
  pub readonly syntax: Syntax,
  index: RuleIndex,
  // If the text after a token changes how that token is read, this many bytes of it already do.
  pub readonly lookahead: Size,
}
  claim @syntax.line_breaks.is_valid() and @syntax.words.is_valid()
  claim every form in @syntax.patterns { form.is_valid() and form.open.size <= @lookahead }
  claim @lookahead >= longest_character
  claim every rule in rules_of(@syntax) { rule.is_valid() and rule.lookahead() <= @lookahead }
  claim @index.rules == rules_of(@syntax)

pub fn Scanner.new(syntax: Syntax) -> Scanner {
  claim if succeeds { result.syntax == syntax }

  index = checks.check_and_index(syntax)
  longest_opener = syntax.patterns.map(form => form.open.size).max() else 0
  Scanner { syntax, lookahead: max(index.lookahead, longest_opener), index }
}

// Returns the context at the end of these tokens, or none if the syntax has no patterns. Only
// patterns look at a context, and keeping one anyway took up to 15% more instructions.
pub fn Scanner.context_following(self, tokens: [Token]) -> Context? {
  from tokens
  claim @suits(result, past_of(tokens))

  if @syntax.patterns.is_empty() { none } else { Context.following(tokens) }
}

// This is the context to read with, at a place that has this past.
pub spec fn Scanner.suits(self, context: Context?, past: Past) -> Bool {
  if @syntax.patterns.size == 0 { context is none } else { context?.past() == past }
}

// All that a scan knows of the text that it has read. Only `push` changes it.
type Progress {
  tokens: List<Token> = [],
  // Whether a line break here would be a token. Every syntax needs this, even one with no context.
  break_matters: Bool = false,
  context: Context?,
}

inline fn Progress.push(edit self, token: Token, breaks: LineBreaks) {
  from token
  proved require breaks.is_valid()

  @break_matters = breaks.matters_after(token.kind, token.text, @break_matters)
  if @context is some(context) { @context = context.after(token) }
  @tokens.push(token)
}

pub fn Scanner.scan(self, source: Str) -> List<Token> fails ScanError {
  from source
  spec pieces = pieces_of(@syntax, source.bytes, no_past())
  spec refused = unread(@syntax, source.bytes, no_past())
  claim never panics
  claim terminates
  claim if succeeds { are_from(result, source.bytes) }
  claim if succeeds { are_pieces(result, pieces, source.size) }
  claim if succeeds {
    leave_only_filler(result, @syntax.comments, source.bytes, source.size)
  }

  claim if succeeds {
    have_the_line_breaks(result, @syntax.line_breaks, source.bytes, source.size)
  }

  claim fails == (refused.text.size > 0)
  claim if fails error {
    error.position.offset == source.size - refused.text.size
      and Position.of(source, error.position.offset) == error.position
      and lexemes.read(@syntax, refused.text, refused.past) == :refused(error.problem)
  }

  breaks = @syntax.line_breaks
  var progress = Progress { context: @context_following([]) }, at = 0
  spec var found: List<Piece> = []
  spec var past = no_past()
  while at < source.size {
    invariant source.is_boundary(at) and progress.tokens.size <= at
    invariant are_from(progress.tokens, source.bytes)
    invariant if progress.tokens.last() is some(last) { last.end() <= at }
    invariant are_pieces(progress.tokens, found, source.size)
    invariant pieces == found + pieces_of(@syntax, source.bytes[at..], past)
    invariant leave_only_filler(progress.tokens, @syntax.comments, source.bytes, at)
    invariant progress.break_matters == break_matters_after(progress.tokens, breaks)
    invariant progress.break_matters == scanning.break_matters(breaks, past)
    invariant @suits(progress.context, past)
    invariant have_the_line_breaks(progress.tokens, breaks, source.bytes, at)
    invariant refused == unread(@syntax, source.bytes[at..], past)

    proof only_patterns_look_back(@syntax, source.bytes[at..], past_in(progress.context), past)

    lexeme = @read(source.bytes[at..], progress.context) catch problem {
      position = Position.of(source, at) else panic("a lexeme starts between characters")
      fail ScanError { problem, position }
    }

    proof boundaries.lexeme_is_whole(@syntax, source.bytes[at..], past, lexeme.size)
    proof if lexeme.kind is none {
      filler.only_filler_is_dropped(@syntax, progress.tokens, source.bytes, at, past, lexeme.size)
      boundaries.line_ending_is_whole(@syntax, source.bytes[at..], past, lexeme.size)
    }

    text = source.slice(at, at + lexeme.size) else panic("a lexeme is made of whole characters")
    if lexeme.kind is some(kind) {
      progress.push(Token { kind, text, start: at }, breaks)
      spec found += [
        Piece {
          kind,
          text: text.bytes,
          size: text.size,
          rest: source.bytes[at + text.size..],
          past,
        },
      ]
    } else if progress.break_matters and text.bytes.find_in(line_ends) is some(offset) {
      is_cr_lf = source.bytes[at + offset..].starts_with("\r\n")
      progress.push(Token { kind: :line_break, text: "\n", start: at + offset, is_cr_lf }, breaks)
      spec found += [scanning.first_line_break(source.bytes[at + offset..], past)]
    }

    spec past = scanning.past_after_lexeme(@syntax, source.bytes[at..], past)
    at += text.size

    // Without these, the proof needs a saved search, which `stet add` wouldn't copy.
    prove progress.break_matters == scanning.break_matters(breaks, past)
    prove pieces == found + pieces_of(@syntax, source.bytes[at..], past)
  }

  progress.tokens
}

// Reads the lexeme at the start of the text. Of what came before, only the context makes a
// difference.
pub fn Scanner.read(self, text: [u8], context: Context?) -> Lexeme fails ScanProblem {
  require text.size > 0
  proved require @suits(context, past_in(context))
  claim if succeeds { 0 < result.size <= text.size }
  claim if succeeds {
    lexemes.read(@syntax, text, past_in(context)) == result.reading()
  }

  claim if fails problem {
    lexemes.read(@syntax, text, past_in(context)) == :refused(problem)
  }

  if text[0].is_space() {
    return Lexeme { kind: none, size: text.size - text.trim_start().size }
  }

  match context {
    some(known) => contest.read_winner(@syntax, @index, text, known)
    none => @index.read_longest(text, with_operators: true)
  }
}
