// Defines what a text starts with, by trying every rule that a syntax declares.
import ../errors { ScanProblem }
import ../scanner { Rule }
import ../syntax { Syntax }
import ../token { Kind }
import ./forms

// A token and its size, the size of some whitespace or of an unprotected comment, or a refusal.
pub spec type Reading = token(Kind, Int) | dropped(Int) | refused(ScanProblem)

pub spec fn read(syntax: Syntax, text: [u8]) -> Reading {
  opaque

  claim if result is :token(kind, size) {
    0 < size <= text.size and kind != :line_break and not text[0].is_space()
  }

  claim if result is :dropped(size) { 0 < size <= text.size }

  if space_end(text, 0) > 0 { return :dropped(space_end(text, 0)) }
  rule = best_rule(rules_of(syntax), text) else return :refused(:unknown_character)
  read_by(rule, text)
}

// The rules, in the order that settles ties.
pub spec fn rules_of(syntax: Syntax) -> List<Rule> {
  opaque

  syntax.comments.map(form => Rule.comment(form))
    + syntax.strings.map(form => Rule.string(form))
    + syntax.operators.map(operator => Rule.operator(operator))
    + syntax.numbers.map(form => Rule.number(form, syntax.words))
    + [Rule.word(syntax.words)]
}

// The first of the rules that have the longest match, or none if no rule matches.
pub spec fn best_rule(rules: [Rule], text: [u8]) -> Rule? {
  claim if result is some(best) { rules.has(best) and match_size(best, text) > 0 }
  claim every rule in rules { match_size(rule, text) <= best_size(result, text) }

  last = rules.last() else return none
  earlier = best_rule(rules[..rules.size - 1], text)
  if match_size(last, text) > best_size(earlier, text) { last } else { earlier }
}

pub spec fn best_size(best: Rule?, text: [u8]) -> Int {
  if best is some(rule) { match_size(rule, text) } else { 0 }
}

// A string or a comment competes with just its opener.
pub spec fn match_size(rule: Rule, text: [u8]) -> Int {
  claim 0 <= result <= text.size

  match rule {
    :comment(form) => literal_size(form.open.bytes, text)
    :string(form) => literal_size(form.open.bytes, text)
    :operator(operator) => literal_size(operator.bytes, text)
    :number(form, words) => forms.number_size(form, words, text)
    :word(form) => forms.word_size(form, text)
  }
}

pub spec fn literal_size(literal: [u8], text: [u8]) -> Int {
  if appears_at(text, literal, 0) { literal.size } else { 0 }
}

// What a text starts with, given the rule that won.
pub spec fn read_by(rule: Rule, text: [u8]) -> Reading {
  match rule {
    :comment(form) => {
      size = forms.comment_size(form, text) else return :refused(:unclosed_comment)
      if forms.has_unclear_end(form, text, size) { return :refused(:unclear_comment_end) }
      if not forms.is_protected(form, text[..size]) { return :dropped(size) }
      :token(if form.close is none { :line_comment } else { :block_comment }, size)
    }
    :string(form) => {
      size = forms.string_end(form, text, form.open.size) else return :refused(:unclosed_string)
      :token(:string, size)
    }
    :operator(_) => :token(:operator, match_size(rule, text))
    :number(_, _) => :token(:number, match_size(rule, text))
    :word(_) => :token(:word, match_size(rule, text))
  }
}

// Where a run of whitespace ends.
pub spec fn space_end(text: [u8], at: Int) -> Int {
  require 0 <= at <= text.size
  decreases text.size - at
  claim at <= result <= text.size and (result == text.size or not text[result].is_space())
  claim every i in at..result { text[i].is_space() }

  if at < text.size and text[at].is_space() { space_end(text, at + 1) } else { at }
}
