// Splits text into tokens, by taking the longest match at each place.
part proofs/first_byte, proofs/lookahead

import ./comments { CommentForm }
import ./context { Context }
import ./errors { InvalidSyntax, ScanError, ScanProblem, has_no_space }
import ./line_breaks { LineBreaks }
import ./numbers { NumberForm }
import ./patterns { PatternForm }
import ./position { Position, line_ends }
import ./proofs/boundaries
import ./proofs/filler
import ./proofs/form_ends { agree }
import ./spec/between { break_matters_after, have_the_line_breaks, leave_only_filler }
import ./spec/contexts { Past, no_past }
import ./spec/forms { is_line_end }
import ./spec/lexemes { best_rule, rules_of, score }
import ./spec/scanning { Piece, are_pieces, pieces_of, unread }
import ./strings { StringForm }
import ./syntax { Syntax }
import ./token { Kind, Token, are_from }
import ./words { WordForm }

const longest_character = 4  // In bytes of UTF-8.

// One thing that a syntax declares, and that's matched in the same way wherever it stands. A number
// needs the form of words to read its suffix.
pub type Rule =
  | comment(CommentForm)
  | string(StringForm)
  | operator(Text)
  | number(NumberForm, WordForm)
  | word(WordForm)

pub type Scanner {
  pub readonly syntax: ProofOnly<Syntax>,
  // For each value of a byte, the rules whose match may start with it, in the order that settles
  // ties.
  rules_by_first_byte: List<List<Rule>>,
  // If the text after a token changes how that token is read, this many bytes of it already do.
  pub readonly lookahead: Size,
  pub readonly line_breaks: LineBreaks,
  patterns: List<PatternForm>,
  // For a pattern's flags.
  words: WordForm,
} where rules_by_first_byte.size == 256
  claim @line_breaks == @syntax.line_breaks and @line_breaks.is_valid()
  claim @patterns == @syntax.patterns and @words == @syntax.words and @words.is_valid()
  claim every form in @patterns { form.is_valid() and form.open.size <= @lookahead }
  claim @lookahead >= longest_character
  claim every rule in rules_of(@syntax) { rule.is_valid() and rule.lookahead() <= @lookahead }
  claim every rules in @rules_by_first_byte {
    every rule in rules { rule.is_valid() }
  }
  claim every byte in 0..256 {
    @rules_by_first_byte[byte] == starting_with(rules_of(@syntax), u8(byte))
  }

// What a text starts with. Whitespace and unprotected comments aren't tokens, and have no kind.
pub data Lexeme { kind: Kind?, size: Size }

pub spec fn Lexeme.reading(self) -> lexemes.Reading {
  if @kind is some(kind) { :token(kind, @size) } else { :dropped(@size) }
}

pub fn Scanner.new(syntax: Syntax) -> Scanner {
  claim if succeeds { result.syntax == syntax }

  syntax.check()

  rules = list_rules(syntax)
  reaches = rules.map(rule => rule.lookahead()) + syntax.patterns.map(form => form.open.size)
  scanner = Scanner {
    syntax: proof_only(syntax),
    rules_by_first_byte: index_by_first_byte(rules),
    lookahead: reaches.max() else panic("there's always a word rule"),
    line_breaks: syntax.line_breaks,
    patterns: syntax.patterns,
    words: syntax.words,
  }

  breaks = syntax.line_breaks
  scanner.check_entries("token before a line break", breaks.after + breaks.not_after)
  for form in syntax.patterns {
    scanner.check_entries(
      "token before a pattern",
      form.after + form.not_after + form.unclear_after,
    )
  }

  for form in syntax.comments { scanner.check_markers(form) }
  scanner
}

fn list_rules(syntax: Syntax) -> List<Rule> {
  claim result == rules_of(syntax)
  claim result.last() is some(:word(_))
  claim if syntax.is_valid() {
    every rule in result { rule.is_valid() }
  }

  var rules = List<Rule>()
  for form in syntax.comments { rules.push(:comment(form)) }
  for form in syntax.strings { rules.push(:string(form)) }
  for operator in syntax.operators { rules.push(:operator(operator)) }
  for form in syntax.numbers { rules.push(:number(form, syntax.words)) }
  rules.push(:word(syntax.words))
  rules
}

fn index_by_first_byte(rules: [Rule]) -> List<List<Rule>> {
  claim result.size == 256
  claim every byte in 0..256 { result[byte] == starting_with(rules, u8(byte)) }

  List.filled_by(256, byte => rules.filter(rule => rule.may_start_with(u8(byte))))
}

spec fn starting_with(rules: [Rule], byte: u8) -> List<Rule> {
  rules.filter(rule => rule.may_start_with(byte))
}

// An entry that no token can equal is a slip, which could cost the caller a line break or a
// pattern.
fn Scanner.check_entries(self, part: Str, entries: [Text]) {
  if entries.first_where(entry => not @is_code_token(entry)) is some(value) {
    fail InvalidSyntax { part, value, problem: :not_a_token }
  }
}

// Patterns are left out, so "/" is a token if it's an operator.
fn Scanner.is_code_token(self, text: Str) -> Bool {
  if text.is_empty() { return false }
  lexeme = @read_longest(text, with_operators: true) catch _ { return false }
  lexeme.size == text.size and lexeme.kind is some(:word | :number | :string | :operator)
}

// A longer match would win, and so the comment that a marker protects would be squeezed as code.
fn Scanner.check_markers(self, form: CommentForm) {
  proved require form.is_valid()

  for marker in form.protected_by {
    start = form.open + marker
    is_hidden = @longest_match(start, with_operators: true).size > form.open.size
      or @patterns.any(pattern => literal_size(start, pattern.open) > form.open.size)
    if is_hidden {
      fail InvalidSyntax { part: "comment marker", value: marker, problem: :hidden_by_token }
    }
  }
}

pub fn Scanner.scan(self, source: Str) -> List<Token> fails ScanError {
  from source
  spec pieces = pieces_of(@syntax, source.bytes, no_past())
  spec refused = unread(@syntax, source.bytes, no_past())
  claim never panics
  claim terminates
  claim if succeeds { are_from(result, source.bytes) }
  claim if succeeds { are_pieces(result, pieces, source.size) }
  claim if succeeds {
    leave_only_filler(result, @syntax.comments, source.bytes, source.size)
  }

  claim if succeeds {
    have_the_line_breaks(result, @syntax.line_breaks, source.bytes, source.size)
  }

  claim fails == (refused.text.size > 0)
  claim if fails error {
    error.position.offset == source.size - refused.text.size
      and Position.of(source, error.position.offset) == error.position
      and lexemes.read(@syntax, refused.text, refused.past) == :refused(error.problem)
  }

  var tokens = List<Token>(), at = 0, break_matters = false, context = Context {}
  spec var found: List<Piece> = []
  spec var past = no_past()
  while at < source.size {
    invariant source.is_boundary(at) and tokens.size <= at
    invariant are_from(tokens, source.bytes)
    invariant if tokens.last() is some(last) { last.end() <= at }
    invariant are_pieces(tokens, found, source.size)
    invariant pieces == found + pieces_of(@syntax, source.bytes[at..], past)
    invariant leave_only_filler(tokens, @syntax.comments, source.bytes, at)
    invariant break_matters == break_matters_after(tokens, @syntax.line_breaks)
    invariant break_matters == scanning.break_matters(@syntax.line_breaks, past)
    invariant have_the_line_breaks(tokens, @syntax.line_breaks, source.bytes, at)
    invariant refused == unread(@syntax, source.bytes[at..], past)
    invariant if @has_patterns() { context.past() == past }

    proof only_patterns_look_back(@syntax, source.bytes[at..], context.past(), past)

    lexeme = @read(source.bytes[at..], context) catch problem {
      position = Position.of(source, at) else panic("a lexeme starts between characters")
      fail ScanError { problem, position }
    }

    proof boundaries.lexeme_is_whole(@syntax, source.bytes[at..], past, lexeme.size)
    proof if lexeme.kind is none {
      filler.only_filler_is_dropped(@syntax, tokens, source.bytes, at, past, lexeme.size)
      boundaries.line_ending_is_whole(@syntax, source.bytes[at..], past, lexeme.size)
    }

    text = source.slice(at, at + lexeme.size) else panic("a lexeme is made of whole characters")
    if lexeme.kind is some(kind) {
      token = Token { kind, text, start: at }
      break_matters = @line_breaks.matters_after(kind, text, break_matters)
      if @has_patterns() { context = context.after(token) }
      tokens.push(token)
      spec found += [
        Piece {
          kind,
          text: text.bytes,
          size: text.size,
          rest: source.bytes[at + text.size..],
          past,
        },
      ]
    } else if break_matters and text.bytes.find_in(line_ends) is some(offset) {
      is_cr_lf = source.bytes[at + offset..].starts_with("\r\n")
      tokens.push(Token { kind: :line_break, text: "\n", start: at + offset, is_cr_lf })
      spec found += [scanning.first_line_break(source.bytes[at + offset..], past)]
      break_matters = false
      context.is_after_break = true
    }

    spec past = scanning.past_after_lexeme(@syntax, source.bytes[at..], past)
    at += text.size

    // Without these, the proof needs a saved search, which `stet add` wouldn't copy.
    prove break_matters == scanning.break_matters(@syntax.line_breaks, past)
    prove pieces == found + pieces_of(@syntax, source.bytes[at..], past)
  }

  tokens
}

// Reads the lexeme at the start of the text. Of what came before, only the context makes a
// difference.
pub fn Scanner.read(self, text: [u8], context: Context) -> Lexeme fails ScanProblem {
  require text.size > 0
  claim if succeeds { 0 < result.size <= text.size }
  claim if succeeds {
    lexemes.read(@syntax, text, context.past()) == result.reading()
  }

  claim if fails problem {
    lexemes.read(@syntax, text, context.past()) == :refused(problem)
  }

  if text[0].is_space() {
    return Lexeme { kind: none, size: text.size - text.trim_start().size }
  }

  if @has_patterns() {
    @read_in_context(text, context)
  } else {
    @read_longest(text, with_operators: true)
  }
}

// Without patterns, the context makes no difference.
pub fn Scanner.has_patterns(self) -> Bool { not @patterns.is_empty() }

fn Scanner.read_in_context(self, text: [u8], context: Context) -> Lexeme fails ScanProblem {
  require text.size > 0
  proved require not text[0].is_space()
  claim if succeeds {
    lexemes.read(@syntax, text, context.past()) == result.reading()
  }

  claim if fails problem {
    lexemes.read(@syntax, text, context.past()) == :refused(problem)
  }

  proof unfold lexemes.read(@syntax, text, context.past())

  form = @longest_opener(text, context) else return @read_longest(text, with_operators: true)

  // The opener wins unless something other than an operator is longer.
  if @longest_match(text, with_operators: false).size <= form.open.size {
    if form.permission(@line_breaks, context) is :unclear { fail :unclear_pattern }
    return Lexeme { kind: :pattern, size: form.full_size(text, @words) else fail :unclosed_pattern }
  }

  may_open = @patterns.any(
    each => text.starts_with(each.open) and each.permission(@line_breaks, context) is :allowed
  )
  @read_longest(text, with_operators: not may_open)
}

// Of the pattern forms that aren't forbidden here, finds the one with the longest opener that the
// text starts with.
fn Scanner.longest_opener(self, text: [u8], context: Context) -> read PatternForm? {
  claim result == lexemes.longest_opener(@patterns, @line_breaks, text, context.past())

  var best = 0, best_size = 0
  for index, form in @patterns {
    invariant best_size
      == (lexemes.longest_opener(@patterns[..index], @line_breaks, text, context.past())?.open.size
        else 0)
    invariant best_size == 0
      or lexemes.longest_opener(@patterns[..index], @line_breaks, text, context.past())
        == @patterns.get(best)

    size = literal_size(text, form.open)
    if size > best_size and form.permission(@line_breaks, context) is not :forbidden {
      best = index
      best_size = size
    }
  }

  if best_size == 0 { none } else { @patterns[best] }
}

// The size of the longest match, or 0 if there's none, and its rule's place among those for the
// text's first byte.
data Match { index: Size, size: Size }

inline fn Scanner.longest_match(self, text: [u8], with_operators: Bool) -> Match {
  spec winner = best_rule(rules_of(@syntax), text, with_operators)
  require text.size > 0
  claim result.size == lexemes.best_size(winner, text)
  claim result.size == 0 or winner == @rules_by_first_byte[text[0]].get(result.index)

  rules = @rules_by_first_byte[text[0]]
  var best = Match { index: 0, size: 0 }
  for index, rule in rules {
    invariant best.size == lexemes.best_size(best_rule(rules[..index], text, with_operators), text)
    invariant best.size == 0
      or best_rule(rules[..index], text, with_operators) == rules.get(best.index)

    size = if rule is :operator(_) and not with_operators { 0 } else { rule.match_size(text) }
    if size > best.size { best = Match { index, size } }
  }

  proof index_keeps_the_best_rule(rules_of(@syntax), text, with_operators)

  best
}

// Reads a lexeme that's neither whitespace nor a pattern. It and its helpers are inline, so that a
// syntax with no patterns doesn't pay for their being shared.
inline fn Scanner.read_longest(self, text: [u8], with_operators: Bool) -> Lexeme fails ScanProblem {
  spec reading = lexemes.read_by_best(best_rule(rules_of(@syntax), text, with_operators), text)
  require text.size > 0
  claim if succeeds { reading == result.reading() }
  claim if fails problem { reading == :refused(problem) }

  best = @longest_match(text, with_operators)
  if best.size == 0 { fail :unknown_character }

  match @rules_by_first_byte[text[0]][best.index] {
    :comment(form) => read_comment(form, text)
    :string(form) => Lexeme { kind: :string, size: form.full_size(text) else fail :unclosed_string }
    :operator(_) => Lexeme { kind: :operator, size: best.size }
    :number(_, _) => Lexeme { kind: :number, size: best.size }
    :word(_) => Lexeme { kind: :word, size: best.size }
  }
}

inline fn read_comment(form: CommentForm, text: [u8]) -> Lexeme fails ScanProblem {
  proved require form.is_valid() and text.size >= form.open.size
  claim if succeeds { lexemes.read_by(:comment(form), text) == result.reading() }
  claim if fails problem { lexemes.read_by(:comment(form), text) == :refused(problem) }

  size = form.full_size(text) else fail :unclosed_comment
  if form.has_unclear_end(text, size) { fail :unclear_comment_end }
  if not form.protects(text[..size]) { return Lexeme { kind: none, size } }
  Lexeme { kind: if form.close is none { :line_comment } else { :block_comment }, size }
}

pub spec fn Rule.is_valid(self) -> Bool {
  match self {
    :comment(form) => form.is_valid()
    :string(form) => form.is_valid()
    :operator(operator) => has_no_space(operator.bytes)
    :number(form, word_form) => form.is_valid() and word_form.is_valid()
    :word(form) => form.is_valid()
  }
}

fn Rule.may_start_with(self, byte: u8) -> Bool {
  match self {
    :comment(form) => form.open.get(0) == byte
    :string(form) => form.open.get(0) == byte
    :operator(operator) => operator.get(0) == byte
    :number(form, _) => form.may_start_with(byte)
    :word(form) => form.may_start_with(byte)
  }
}

// Returns how many bytes at the start of the text the rule matches, or 0 if it doesn't match. For a
// string or a comment, that's only the opener.
inline fn Rule.match_size(self, text: [u8]) -> Size {
  claim result <= text.size
  claim result == lexemes.match_size(self, text)

  match self {
    :comment(form) => literal_size(text, form.open)
    :string(form) => literal_size(text, form.open)
    :operator(operator) => literal_size(text, operator)
    :number(form, word_form) => form.match_size(text, word_form)
    :word(form) => form.match_size(text)
  }
}

// Returns how far past the end of a token the rule may have to look to find a longer match.
fn Rule.lookahead(self) -> Size {
  match self {
    :comment(form) => form.open.size
    :string(form) => max(form.open.size, form.close.size)
    :operator(operator) => operator.size
    // Past its prefix, a number grows by a character of its suffix, or by at most "e+1".
    :number(form, _) => form.prefix.size + longest_character
    :word(_) => longest_character
  }
}

fn literal_size(text: [u8], literal: Str) -> Size {
  if text.starts_with(literal) { literal.size } else { 0 }
}
