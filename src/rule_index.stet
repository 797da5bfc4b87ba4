// Finds the rule with the longest match, by trying only those that suit a text's first byte.
//
// The search and its helpers are inline, so that a syntax with no patterns doesn't pay for their
// being shared with the contest that patterns enter.
part proofs/first_byte

import ./errors { ScanProblem }
import ./rule { Lexeme, Rule }
import ./spec/lexemes { best_rule }

pub type RuleIndex {
  pub readonly rules: ProofOnly<List<Rule>>,
  // For each value of a byte, the rules whose match may start with it, in the order that settles
  // ties.
  by_first_byte: List<List<Rule>>,
  // The furthest that any rule looks past the end of a token.
  pub readonly lookahead: Size,
} where by_first_byte.size == 256
  claim every candidates in @by_first_byte {
    every rule in candidates { rule.is_valid() }
  }
  claim every byte in 0..256 { @by_first_byte[byte] == starting_with(@rules, u8(byte)) }
  claim every rule in @rules { rule.is_valid() and rule.lookahead() <= @lookahead }

spec fn starting_with(rules: [Rule], byte: u8) -> List<Rule> {
  rules.filter(rule => rule.may_start_with(byte))
}

pub fn RuleIndex.new(rules: [Rule]) -> RuleIndex {
  proved require every rule in rules { rule.is_valid() }
  claim result.rules == rules

  RuleIndex {
    rules: proof_only(rules),
    by_first_byte: List.filled_by(256, byte => rules.filter(rule => rule.may_start_with(u8(byte)))),
    lookahead: rules.map(rule => rule.lookahead()).max() else 0,
  }
}

// The size of the longest match, or 0 if there's none, and its rule's place among those for the
// text's first byte.
pub data Match { index: Size, size: Size }

pub inline fn RuleIndex.longest_match(self, text: [u8], with_operators: Bool) -> Match {
  spec winner = best_rule(@rules, text, with_operators)
  require text.size > 0
  claim result.size == lexemes.best_size(winner, text)
  claim result.size == 0 or winner == @by_first_byte[text[0]].get(result.index)

  rules = @by_first_byte[text[0]]
  var best = Match { index: 0, size: 0 }
  for index, rule in rules {
    invariant best.size == lexemes.best_size(best_rule(rules[..index], text, with_operators), text)
    invariant best.size == 0
      or best_rule(rules[..index], text, with_operators) == rules.get(best.index)

    size = if rule is :operator(_) and not with_operators { 0 } else { rule.match_size(text) }
    if size > best.size { best = Match { index, size } }
  }

  proof index_keeps_the_best_rule(@rules, text, with_operators)

  best
}

// Reads a lexeme that's neither whitespace nor a pattern.
pub inline fn RuleIndex.read_longest(self, text: [u8], with_operators: Bool) -> Lexeme
    fails ScanProblem {
  spec reading = lexemes.read_by_best(best_rule(@rules, text, with_operators), text)
  require text.size > 0
  claim if succeeds { reading == result.reading() }
  claim if fails problem { reading == :refused(problem) }

  best = @longest_match(text, with_operators)
  if best.size == 0 { fail :unknown_character }
  @by_first_byte[text[0]][best.index].read(text, best.size)
}
