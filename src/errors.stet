// The ways in which a declared syntax, or a text written in it, can be refused.
import ./position { Position }

pub table SyntaxProblem | description: Str {
  empty                 | "is empty"
  has_whitespace        | "contains whitespace"
  not_ascii             | "has a character outside ASCII"
  ambiguous             | "is also declared as something else"
  starts_closer         | "also starts its string's closer, so use doubles_close instead"
  starts_opener         | "also starts its opener, so the comment can't nest"
  not_a_token           | "isn't a single word, number, string or operator"
  has_closer            | "contains its comment's closer"
  has_line_break        | "contains a line break, which would end its comment"
  no_closer             | "has no closer, so the comment can't nest"
  hidden                | "makes its comment start with a longer comment opener"
  starts_pattern_closer | "also starts its pattern's closer"
  below_one             | "is less than 1"
  hidden_by_token       | "makes its comment start with a longer token or opener"
}

// `part` says what was being declared, such as "operator", and `value` is what was given for it.
pub data InvalidSyntax { part: Text, value: Text, problem: SyntaxProblem }

pub InvalidSyntax is Shown {
  fn text(self) -> Text { "the {@part} \"{@value}\" {@problem.description}" }
}

pub table ScanProblem | description: Str {
  unknown_character   | "no declared token starts with the character"
  unclosed_string     | "nothing closes the string"
  unclosed_comment    | "nothing closes the comment"
  unclear_comment_end | "readers disagree on where the comment ends"
  unclosed_pattern    | "nothing on its line closes the pattern"
  unclear_pattern     | "it's unclear whether a pattern opens"
}

// The position is the start of the token or comment that couldn't be read.
pub data ScanError { problem: ScanProblem, position: Position }

pub ScanError is Shown {
  fn text(self) -> Text { "{@problem.description} at {@position}" }
}

// If whitespace could be part of a word or a delimiter, a space would no longer keep tokens apart.
pub fn check_characters(part: Str, value: Str) {
  claim succeeds == has_no_space(value.bytes)

  if value.bytes.any(byte => byte.is_space()) {
    fail InvalidSyntax { part, value, problem: :has_whitespace }
  }
}

pub fn check_required(part: Str, value: Str) {
  claim succeeds == (value.size > 0 and has_no_space(value.bytes))

  if value.is_empty() { fail InvalidSyntax { part, value, problem: :empty } }
  check_characters(part, value)
}

pub spec fn has_no_space(text: [u8]) -> Bool {
  every byte in text { not byte.is_space() }
}
