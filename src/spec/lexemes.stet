// Defines what a text starts with, by trying every rule that a syntax declares.
import ../errors { ScanProblem }
import ../line_breaks { LineBreaks }
import ../patterns { PatternForm }
import ../rule { Rule }
import ../syntax { Syntax }
import ../token { Kind }
import ./contexts { Past, permission }
import ./forms

// A token and its size, the size of some whitespace or of an unprotected comment, or a refusal.
pub spec type Reading = token(Kind, Int) | dropped(Int) | refused(ScanProblem)

pub spec fn read(syntax: Syntax, text: [u8], past: Past) -> Reading {
  opaque

  claim if result is :token(kind, size) {
    0 < size <= text.size and kind != :line_break and not text[0].is_space()
  }

  claim if result is :dropped(size) { 0 < size <= text.size }

  if space_end(text, 0) > 0 { return :dropped(space_end(text, 0)) }
  if winning_pattern(syntax, text, past) is some(form) {
    return read_pattern(form, syntax, text, past)
  }

  read_by_best(winning_rule(syntax, text, past), text)
}

// The pattern form that wins, or that would if it were allowed where it's unclear.
pub spec fn winning_pattern(syntax: Syntax, text: [u8], past: Past) -> PatternForm? {
  form = try longest_opener(syntax.patterns, syntax.line_breaks, text, past)
  rival = best_rule(rules_of(syntax), text, false)
  if best_size(rival, text) <= form.open.size { form } else { none }
}

// The rule that wins if no pattern does.
pub spec fn winning_rule(syntax: Syntax, text: [u8], past: Past) -> Rule? {
  best_rule(
    rules_of(syntax),
    text,
    not pattern_may_open(syntax.patterns, syntax.line_breaks, text, past),
  )
}

pub spec fn pattern_may_open(
  patterns: [PatternForm],
  breaks: LineBreaks,
  text: [u8],
  past: Past,
) -> Bool {
  any form in patterns {
    opener_size(form, breaks, text, past) > 0 and permission(form, breaks, past) == :allowed
  }
}

pub spec fn longest_opener(
  patterns: [PatternForm],
  breaks: LineBreaks,
  text: [u8],
  past: Past,
) -> PatternForm? {
  claim if result is some(best) {
    patterns.has(best) and opener_size(best, breaks, text, past) > 0
  }

  claim every form in patterns {
    opener_size(form, breaks, text, past) <= (result?.open.size else 0)
  }

  last = patterns.last() else return none
  earlier = longest_opener(patterns[..patterns.size - 1], breaks, text, past)
  if opener_size(last, breaks, text, past) > (earlier?.open.size else 0) { last } else { earlier }
}

// Where a pattern may not open, its form plays no part.
pub spec fn opener_size(form: PatternForm, breaks: LineBreaks, text: [u8], past: Past) -> Int {
  if permission(form, breaks, past) == :forbidden { 0 } else { literal_size(form.open.bytes, text) }
}

pub spec fn read_pattern(form: PatternForm, syntax: Syntax, text: [u8], past: Past) -> Reading {
  if permission(form, syntax.line_breaks, past) == :unclear { return :refused(:unclear_pattern) }
  size = forms.pattern_size(form, syntax.words, text) else return :refused(:unclosed_pattern)
  :token(:pattern, size)
}

// The rules, in the order that settles ties.
pub spec fn rules_of(syntax: Syntax) -> List<Rule> {
  opaque

  syntax.comments.map(form => Rule.comment(form))
    + syntax.strings.map(form => Rule.string(form))
    + syntax.operators.map(operator => Rule.operator(operator))
    + syntax.numbers.map(form => Rule.number(form, syntax.words))
    + [Rule.word(syntax.words)]
}

// The first of the competing rules that have the longest match, or none if none of them matches.
pub spec fn best_rule(rules: [Rule], text: [u8], with_operators: Bool) -> Rule? {
  claim if result is some(best) { rules.has(best) and score(best, text, with_operators) > 0 }
  claim every rule in rules { score(rule, text, with_operators) <= best_size(result, text) }

  last = rules.last() else return none
  earlier = best_rule(rules[..rules.size - 1], text, with_operators)
  if score(last, text, with_operators) > best_size(earlier, text) { last } else { earlier }
}

// The size of a rule's match, or 0 if it doesn't compete.
pub spec fn score(rule: Rule, text: [u8], with_operators: Bool) -> Int {
  if with_operators or rule is not :operator(_) { match_size(rule, text) } else { 0 }
}

pub spec fn best_size(best: Rule?, text: [u8]) -> Int {
  if best is some(rule) { match_size(rule, text) } else { 0 }
}

// A string or a comment competes with just its opener.
pub spec fn match_size(rule: Rule, text: [u8]) -> Int {
  claim 0 <= result <= text.size

  match rule {
    :comment(form) => literal_size(form.open.bytes, text)
    :string(form) => literal_size(form.open.bytes, text)
    :operator(operator) => literal_size(operator.bytes, text)
    :number(form, words) => forms.number_size(form, words, text)
    :word(form) => forms.word_size(form, text)
  }
}

pub spec fn literal_size(literal: [u8], text: [u8]) -> Int {
  if appears_at(text, literal, 0) { literal.size } else { 0 }
}

pub spec fn read_by_best(best: Rule?, text: [u8]) -> Reading {
  if best is some(rule) { read_by(rule, text) } else { :refused(:unknown_character) }
}

// What a text starts with, given the rule that won.
pub spec fn read_by(rule: Rule, text: [u8]) -> Reading {
  match rule {
    :comment(form) => {
      size = forms.comment_size(form, text) else return :refused(:unclosed_comment)
      if forms.has_unclear_end(form, text, size) { return :refused(:unclear_comment_end) }
      if not forms.is_protected(form, text[..size]) { return :dropped(size) }
      :token(if form.close is none { :line_comment } else { :block_comment }, size)
    }
    :string(form) => {
      size = forms.string_end(form, text, form.open.size) else return :refused(:unclosed_string)
      :token(:string, size)
    }
    :operator(_) => :token(:operator, match_size(rule, text))
    :number(_, _) => :token(:number, match_size(rule, text))
    :word(_) => :token(:word, match_size(rule, text))
  }
}

// Where a run of whitespace ends.
pub spec fn space_end(text: [u8], at: Int) -> Int {
  require 0 <= at <= text.size
  decreases text.size - at
  claim at <= result <= text.size and (result == text.size or not text[result].is_space())
  claim every i in at..result { text[i].is_space() }

  if at < text.size and text[at].is_space() { space_end(text, at + 1) } else { at }
}
