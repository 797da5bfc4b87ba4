// A token is read the same whatever comes after the scanner's lookahead, or after whitespace.
part of scanner

pub proof fn same_token(scanner: Scanner, a: [u8], b: [u8], shared: Int, kind: Kind, size: Int) {
  require lexemes.read(scanner.syntax, a) == :token(kind, size)
  require agree(a, b, shared, size, scanner.lookahead)
  require kind != :line_comment or size + 1 < shared or size == b.size or b[size] == '\n'
  claim lexemes.read(scanner.syntax, b) == :token(kind, size)

  rules = rules_of(scanner.syntax)
  token_is_read_by_best_rule(scanner.syntax, a)
  if best_rule(rules, a) is some(best) {
    prove every rule in rules { lexemes.match_size(rule, b) == lexemes.match_size(rule, a) } by {
      same_match(rule, a, b, shared)
    }

    same_best_rule(rules, a, b)
    same_reading(best, a, b, shared, kind, size)
  }
}

pub proof fn line_comment_ends_its_line(syntax: Syntax, text: [u8], size: Int) {
  require lexemes.read(syntax, text) == :token(:line_comment, size)
  claim size == text.size or is_line_end(text[size])
}

proof fn token_is_read_by_best_rule(syntax: Syntax, text: [u8]) {
  require text.size > 0, not text[0].is_space()
  claim lexemes.read(syntax, text) == match best_rule(rules_of(syntax), text) {
    some(best) => lexemes.read_by(best, text)
    none => :refused(:unknown_character)
  }
}

proof fn same_match(rule: Rule, a: [u8], b: [u8], shared: Int) {
  require rule.is_valid(), agree(a, b, shared, lexemes.match_size(rule, a), rule.lookahead())
  claim lexemes.match_size(rule, b) == lexemes.match_size(rule, a)

  if rule is :number(form, word_form) { form_ends.same_number(form, word_form, a, b, shared) }
  if rule is :word(form) { form_ends.same_word(form, a, b, shared) }
}

proof fn same_best_rule(rules: [Rule], a: [u8], b: [u8]) {
  require every rule in rules { lexemes.match_size(rule, b) == lexemes.match_size(rule, a) }
  claim best_rule(rules, b) == best_rule(rules, a)

  if rules.size > 0 { same_best_rule(rules[..rules.size - 1], a, b) }
}

proof fn same_reading(rule: Rule, a: [u8], b: [u8], shared: Int, kind: Kind, size: Int) {
  require rule.is_valid(), lexemes.read_by(rule, a) == :token(kind, size)
  require lexemes.match_size(rule, b) == lexemes.match_size(rule, a)
  require agree(a, b, shared, size, max(rule.lookahead(), longest_character))
  require kind != :line_comment or size + 1 < shared or size == b.size or b[size] == '\n'
  claim lexemes.read_by(rule, b) == :token(kind, size)

  if rule is :string(form) {
    form_ends.same_string_end(form, a, b, shared, form.open.size)
  }

  if rule is :comment(form) {
    if form.close is some(close) {
      form_ends.same_block_end(form, close.bytes, a, b, shared, form.open.size, 1)
    }
  }
}
