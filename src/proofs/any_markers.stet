// The markers decide only whether a comment is a token. That's shown by comparing a syntax with the
// same one that protects nothing.
import ../line_breaks { LineBreaks }
import ../rule { Rule }
import ../spec/code { Code, code_of, is_code, unprotected, without_markers }
import ../spec/contexts { Past, holds_line_end, is_on_new_line, permission }
import ../spec/forms { line_end }
import ../spec/lexemes { Reading, best_rule, rules_of, winning_pattern, winning_rule }
import ../spec/scanning { Piece, are_pieces, past_after_lexeme, pieces_of, unread }
import ../syntax { Syntax }
import ../token { Token }

// The code among the pieces of a text of this size.
spec fn code_in(pieces: [Piece], size: Int) -> List<Code> {
  decreases pieces.size

  first = pieces.first() else return []
  if not is_code(first.kind) { return code_in(pieces[1..], size) }
  [Code { kind: first.kind, text: first.text, start: size - first.rest.size - first.size }]
    + code_in(pieces[1..], size)
}

// The pasts differ at most in whether a line break was a token or stood in a comment.
spec fn look_the_same_to_patterns(breaks: LineBreaks, one: Past, other: Past) -> Bool {
  one.kind == other.kind
    and one.text == other.text
    and is_on_new_line(breaks, one) == is_on_new_line(breaks, other)
}

spec fn unmarked(rule: Rule) -> Rule {
  if rule is :comment(form) { :comment(unprotected(form)) } else { rule }
}

spec fn without_comment(reading: Reading) -> Reading {
  if reading is :token(:line_comment | :block_comment, size) { :dropped(size) } else { reading }
}

pub proof fn code_is_that_of_the_pieces(tokens: [Token], pieces: [Piece], size: Int) {
  require are_pieces(tokens, pieces, size)
  decreases tokens.size
  claim code_of(tokens) == code_in(pieces, size)

  if tokens.size > 0 { code_is_that_of_the_pieces(tokens[1..], pieces[1..], size) }
}

pub proof fn same_code(syntax: Syntax, text: [u8], past: Past, plain_past: Past, size: Int) {
  spec plain = without_markers(syntax)
  spec refused = unread(syntax, text, past)
  spec plain_refused = unread(plain, text, plain_past)

  require look_the_same_to_patterns(syntax.line_breaks, past, plain_past)
  decreases text.size

  claim code_in(pieces_of(syntax, text, past), size)
    == code_in(pieces_of(plain, text, plain_past), size)
  claim refused.text == plain_refused.text
  claim lexemes.read(syntax, refused.text, refused.past)
    == lexemes.read(plain, plain_refused.text, plain_refused.past)

  only_the_new_line_counts(syntax, text, past, plain_past)
  same_lexeme(syntax, text, plain_past)
  if lexemes.read(syntax, text, past) is :token(_, end) | :dropped(end) {
    prove holds_line_end(text[..end]) == (line_end(text, 0) < end)
    same_code(
      syntax,
      text[end..],
      past_after_lexeme(syntax, text, past),
      past_after_lexeme(plain, text, plain_past),
      size,
    )
  }
}

proof fn only_the_new_line_counts(syntax: Syntax, text: [u8], one: Past, other: Past) {
  spec breaks = syntax.line_breaks

  require look_the_same_to_patterns(breaks, one, other)

  claim lexemes.read(syntax, text, one) == lexemes.read(syntax, text, other)

  prove every form in syntax.patterns {
    permission(form, breaks, one) == permission(form, breaks, other)
  }

  prove lexemes.longest_opener(syntax.patterns, breaks, text, one)
    == lexemes.longest_opener(syntax.patterns, breaks, text, other)
}

proof fn same_lexeme(syntax: Syntax, text: [u8], past: Past) {
  claim lexemes.read(without_markers(syntax), text, past)
    == without_comment(lexemes.read(syntax, text, past))

  if lexemes.space_end(text, 0) > 0 { return }
  same_winners(syntax, text, past)
}

proof fn same_winners(syntax: Syntax, text: [u8], past: Past) {
  spec plain = without_markers(syntax)

  claim winning_pattern(plain, text, past) == winning_pattern(syntax, text, past)
  claim winning_rule(plain, text, past)
    == winning_rule(syntax, text, past).map(rule => unmarked(rule))

  same_rules(syntax)
  same_best_rule(rules_of(syntax), text, false)
}

proof fn same_rules(syntax: Syntax) {
  claim rules_of(without_markers(syntax)) == rules_of(syntax).map(rule => unmarked(rule))
}

proof fn same_best_rule(rules: [Rule], text: [u8], with_operators: Bool) {
  claim best_rule(rules.map(rule => unmarked(rule)), text, with_operators)
    == best_rule(rules, text, with_operators).map(rule => unmarked(rule))

  if rules.size > 0 {
    same_best_rule(rules[..rules.size - 1], text, with_operators)
  }
}
