// Splits text into tokens, by taking the longest match at each place.
import ./errors { ScanError, ScanProblem }
import ./position { Position }
import ./syntax { Syntax }
import ./token { Kind, Token }
import ./words { WordForm }

// One thing that a syntax declares.
type Rule = operator(Text) | word(WordForm)

// For each value of a byte, this has the rules whose match may start with it, in the order that
// settles ties.
pub type Scanner { rules_by_first_byte: List<List<Rule>> } where rules_by_first_byte.size == 256

// What a text starts with.
pub data Lexeme { kind: Kind, size: Size }

pub fn Scanner.new(syntax: Syntax) -> Scanner {
  syntax.check()

  var rules = List<Rule>()
  for operator in syntax.operators { rules.push(:operator(operator)) }
  rules.push(:word(syntax.words))

  Scanner {
    rules_by_first_byte: List.filled_by(
      256,
      byte => rules.filter(rule => rule.may_start_with(u8(byte))),
    ),
  }
}

pub fn Scanner.scan(self, source: Str) -> List<Token> fails ScanError {
  from source

  var tokens = List<Token>(), at = 0
  while at < source.size {
    if source[at].is_space() {
      at += 1
      continue
    }

    lexeme = @read(source.bytes[at..]) catch problem {
      position = Position.of(source, at) else panic("a token starts between characters")
      fail ScanError { problem, position }
    }

    text = source.slice(at, at + lexeme.size) else panic("a token is made of whole characters")
    tokens.push(Token { kind: lexeme.kind, text, start: at })
    at += text.size
  }

  tokens
}

// Reads the lexeme at the start of the text. What came before the text makes no difference.
pub fn Scanner.read(self, text: [u8]) -> Lexeme fails ScanProblem {
  require text.size > 0

  rules = @rules_by_first_byte[text[0]]
  var best = 0, best_size = 0
  for index, rule in rules {
    size = rule.match_size(text)
    if size > best_size {
      best = index
      best_size = size
    }
  }

  if best_size == 0 { fail :unknown_character }

  match rules[best] {
    :operator(_) => Lexeme { kind: :operator, size: best_size }
    :word(_) => Lexeme { kind: :word, size: best_size }
  }
}

fn Rule.may_start_with(self, byte: u8) -> Bool {
  match self {
    :operator(operator) => operator.get(0) == byte
    :word(form) => form.may_start_with(byte)
  }
}

// Returns how many bytes at the start of the text the rule matches, or 0 if it doesn't match.
fn Rule.match_size(self, text: [u8]) -> Size {
  match self {
    :operator(operator) => literal_size(text, operator)
    :word(form) => form.match_size(text)
  }
}

fn literal_size(text: [u8], literal: Str) -> Size {
  if text.starts_with(literal) { literal.size } else { 0 }
}
