// A token is read the same whatever comes after the scanner's lookahead, or after whitespace.
part of scanner

pub proof fn same_token(
  scanner: Scanner,
  a: [u8],
  b: [u8],
  past: Past,
  shared: Int,
  kind: Kind,
  size: Int,
) {
  spec syntax = scanner.syntax

  require lexemes.read(syntax, a, past) == :token(kind, size)
  require agree(a, b, shared, size, scanner.lookahead)
  require kind != :line_comment or size + 1 < shared or size == b.size or b[size] == '\n'

  claim lexemes.read(syntax, b, past) == :token(kind, size)

  token_is_read_by_winner(syntax, a, past)
  token_is_read_by_winner(syntax, b, past)
  token_covers_its_rivals(syntax, a, past, kind, size)
  same_openers(scanner, a, b, past, shared, size)
  same_contest(scanner, a, b, shared, size, false)

  if lexemes.winning_pattern(syntax, a, past) is some(form) {
    form_ends.same_pattern(form, syntax.words, a, b, shared)
  } else if lexemes.winning_rule(syntax, a, past) is some(best) {
    same_contest(
      scanner,
      a,
      b,
      shared,
      size,
      not lexemes.pattern_may_open(syntax.patterns, syntax.line_breaks, a, past),
    )
    same_token_by_rule(best, a, b, shared, kind, size)
  }
}

pub proof fn line_comment_ends_its_line(syntax: Syntax, text: [u8], past: Past, size: Int) {
  require lexemes.read(syntax, text, past) == :token(:line_comment, size)
  claim size == text.size or is_line_end(text[size])
}

pub proof fn only_patterns_look_back(syntax: Syntax, text: [u8], one: Past, other: Past) {
  require syntax.patterns.size == 0 or one == other
  claim lexemes.read(syntax, text, one) == lexemes.read(syntax, text, other)
}

proof fn token_is_read_by_winner(syntax: Syntax, text: [u8], past: Past) {
  require text.size > 0, not text[0].is_space()
  claim lexemes.read(syntax, text, past) == match lexemes.winning_pattern(syntax, text, past) {
    some(form) => lexemes.read_pattern(form, syntax, text, past)
    none => lexemes.read_by_best(lexemes.winning_rule(syntax, text, past), text)
  }
}

// Whatever had a say in how a token was read ends within it. An operator may be longer, but only if
// it didn't compete.
proof fn token_covers_its_rivals(syntax: Syntax, text: [u8], past: Past, kind: Kind, size: Int) {
  require lexemes.read(syntax, text, past) == :token(kind, size)
  claim (lexemes.longest_opener(syntax.patterns, syntax.line_breaks, text, past)?.open.size else 0)
    <= size
  claim lexemes.best_size(best_rule(rules_of(syntax), text, false), text) <= size
  claim if lexemes.winning_pattern(syntax, text, past) is none {
    lexemes.best_size(lexemes.winning_rule(syntax, text, past), text) <= size
  }

  token_is_read_by_winner(syntax, text, past)
}

proof fn same_openers(scanner: Scanner, a: [u8], b: [u8], past: Past, shared: Int, size: Int) {
  spec patterns = scanner.syntax.patterns
  spec breaks = scanner.syntax.line_breaks

  require agree(a, b, shared, size, scanner.lookahead)
  require (lexemes.longest_opener(patterns, breaks, a, past)?.open.size else 0) <= size

  claim lexemes.longest_opener(patterns, breaks, b, past)
    == lexemes.longest_opener(patterns, breaks, a, past)
  claim lexemes.pattern_may_open(patterns, breaks, b, past)
    == lexemes.pattern_may_open(patterns, breaks, a, past)

  prove every form in patterns {
    lexemes.opener_size(form, breaks, b, past) == lexemes.opener_size(form, breaks, a, past)
  }
}

proof fn same_contest(
  scanner: Scanner,
  a: [u8],
  b: [u8],
  shared: Int,
  size: Int,
  with_operators: Bool,
) {
  spec rules = rules_of(scanner.syntax)
  spec best = best_rule(rules, a, with_operators)

  require agree(a, b, shared, size, scanner.lookahead), lexemes.best_size(best, a) <= size

  claim best_rule(rules, b, with_operators) == best
  claim lexemes.best_size(best, b) == lexemes.best_size(best, a)

  prove every rule in rules {
    score(rule, b, with_operators) == score(rule, a, with_operators)
  } by {
    if with_operators or rule is not :operator(_) { same_match(rule, a, b, shared) }
  }
}

proof fn same_match(rule: Rule, a: [u8], b: [u8], shared: Int) {
  require rule.is_valid(), agree(a, b, shared, lexemes.match_size(rule, a), rule.lookahead())
  claim lexemes.match_size(rule, b) == lexemes.match_size(rule, a)

  if rule is :number(form, word_form) { form_ends.same_number(form, word_form, a, b, shared) }
  if rule is :word(form) { form_ends.same_word(form, a, b, shared) }
}

proof fn same_token_by_rule(rule: Rule, a: [u8], b: [u8], shared: Int, kind: Kind, size: Int) {
  require rule.is_valid(), lexemes.read_by(rule, a) == :token(kind, size)
  require lexemes.match_size(rule, b) == lexemes.match_size(rule, a)
  require agree(a, b, shared, size, max(rule.lookahead(), longest_character))
  require kind != :line_comment or size + 1 < shared or size == b.size or b[size] == '\n'
  claim lexemes.read_by(rule, b) == :token(kind, size)

  if rule is :string(form) {
    form_ends.same_string_end(form, a, b, shared, form.open.size)
  }

  if rule is :comment(form) {
    if form.close is some(close) {
      form_ends.same_block_end(form, close.bytes, a, b, shared, form.open.size, 1)
    }
  }
}
