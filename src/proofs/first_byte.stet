// Trying just the rules for a text's first byte gives the same answer as trying them all.
part of rule_index

proof fn index_keeps_the_best_rule(rules: [Rule], text: [u8], with_operators: Bool) {
  require text.size > 0
  claim best_rule(starting_with(rules, text[0]), text, with_operators)
    == best_rule(rules, text, with_operators)

  if rules.last() is some(last) {
    earlier = rules[..rules.size - 1]
    index_keeps_the_best_rule(earlier, text, with_operators)
    if not last.may_start_with(text[0]) { first_byte_rules_out(last, text) }
  }
}

proof fn first_byte_rules_out(rule: Rule, text: [u8]) {
  require text.size > 0, not rule.may_start_with(text[0])
  claim lexemes.match_size(rule, text) == 0
}
