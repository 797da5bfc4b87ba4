// The rules of a syntax, which are all that it declares but patterns, and how each reads a text.
import ./comments { CommentForm }
import ./errors { ScanProblem, has_no_space }
import ./numbers { NumberForm }
import ./spec/lexemes { rules_of }
import ./strings { StringForm }
import ./syntax { Syntax }
import ./token { Kind }
import ./words { WordForm }

pub const longest_character = 4  // In bytes of UTF-8.

// One thing that a syntax declares, and that's matched in the same way wherever it stands. A number
// needs the form of words to read its suffix.
pub type Rule =
  | comment(CommentForm)
  | string(StringForm)
  | operator(Text)
  | number(NumberForm, WordForm)
  | word(WordForm)

// What a text starts with. Whitespace and unprotected comments aren't tokens, and have no kind.
pub data Lexeme { kind: Kind?, size: Size }

pub spec fn Lexeme.reading(self) -> lexemes.Reading {
  if @kind is some(kind) { :token(kind, @size) } else { :dropped(@size) }
}

// Lists the rules in the order that settles ties.
pub fn list_rules(syntax: Syntax) -> List<Rule> {
  claim result == rules_of(syntax)
  claim result.last() is some(:word(_))
  claim if syntax.is_valid() {
    every rule in result { rule.is_valid() }
  }

  var rules = List<Rule>()
  for form in syntax.comments { rules.push(:comment(form)) }
  for form in syntax.strings { rules.push(:string(form)) }
  for operator in syntax.operators { rules.push(:operator(operator)) }
  for form in syntax.numbers { rules.push(:number(form, syntax.words)) }
  rules.push(:word(syntax.words))
  rules
}

pub spec fn Rule.is_valid(self) -> Bool {
  match self {
    :comment(form) => form.is_valid()
    :string(form) => form.is_valid()
    :operator(operator) => has_no_space(operator.bytes)
    :number(form, word_form) => form.is_valid() and word_form.is_valid()
    :word(form) => form.is_valid()
  }
}

pub fn Rule.may_start_with(self, byte: u8) -> Bool {
  match self {
    :comment(form) => form.open.get(0) == byte
    :string(form) => form.open.get(0) == byte
    :operator(operator) => operator.get(0) == byte
    :number(form, _) => form.may_start_with(byte)
    :word(form) => form.may_start_with(byte)
  }
}

// Returns how many bytes at the start of the text the rule matches, or 0 if it doesn't match. For a
// string or a comment, that's only the opener.
pub inline fn Rule.match_size(self, text: [u8]) -> Size {
  claim result <= text.size
  claim result == lexemes.match_size(self, text)

  match self {
    :comment(form) => literal_size(text, form.open)
    :string(form) => literal_size(text, form.open)
    :operator(operator) => literal_size(text, operator)
    :number(form, word_form) => form.match_size(text, word_form)
    :word(form) => form.match_size(text)
  }
}

// Reads the lexeme that the text starts with, given that this rule won with a match of this size.
pub inline fn Rule.read(self, text: [u8], match_size: Size) -> Lexeme fails ScanProblem {
  proved require @is_valid() and match_size > 0 and match_size == lexemes.match_size(self, text)
  claim if succeeds { lexemes.read_by(self, text) == result.reading() }
  claim if fails problem { lexemes.read_by(self, text) == :refused(problem) }

  match self {
    :comment(form) => read_comment(form, text)
    :string(form) => Lexeme { kind: :string, size: form.full_size(text) else fail :unclosed_string }
    :operator(_) => Lexeme { kind: :operator, size: match_size }
    :number(_, _) => Lexeme { kind: :number, size: match_size }
    :word(_) => Lexeme { kind: :word, size: match_size }
  }
}

inline fn read_comment(form: CommentForm, text: [u8]) -> Lexeme fails ScanProblem {
  proved require form.is_valid() and text.size >= form.open.size
  claim if succeeds { lexemes.read_by(:comment(form), text) == result.reading() }
  claim if fails problem { lexemes.read_by(:comment(form), text) == :refused(problem) }

  size = form.full_size(text) else fail :unclosed_comment
  if form.has_unclear_end(text, size) { fail :unclear_comment_end }
  if not form.protects(text[..size]) { return Lexeme { kind: none, size } }
  Lexeme { kind: if form.close is none { :line_comment } else { :block_comment }, size }
}

// Returns how far past the end of a token the rule may have to look to find a longer match.
pub fn Rule.lookahead(self) -> Size {
  match self {
    :comment(form) => form.open.size
    :string(form) => max(form.open.size, form.close.size)
    :operator(operator) => operator.size
    // Past its prefix, a number grows by a character of its suffix, or by at most "e+1".
    :number(form, _) => form.prefix.size + longest_character
    :word(_) => longest_character
  }
}

pub fn literal_size(text: [u8], literal: Str) -> Size {
  if text.starts_with(literal) { literal.size } else { 0 }
}
