// Defines the tokens of a text, and which texts are refused.
import ../line_breaks { LineBreaks }
import ../syntax { Syntax }
import ../token { Kind, Token }
import ./contexts { Past }
import ./forms { line_end }
import ./lexemes

// A token, with how many bytes it covers, all the text that follows those, and what came before.
pub spec data Piece { kind: Kind, text: List<u8>, size: Int, rest: List<u8>, past: Past }

pub spec fn Piece.past_after(self) -> Past { @past.after(@kind, @text) }

// The tokens of a text, as far as it can be read.
pub spec fn pieces_of(syntax: Syntax, text: [u8], past: Past) -> List<Piece> {
  decreases text.size

  match lexemes.read(syntax, text, past) {
    :token(kind, size) => [Piece { kind, text: text[..size], size, rest: text[size..], past }]
      + pieces_of(syntax, text[size..], past.after(kind, text[..size]))
    :dropped(size) => if break_matters(syntax.line_breaks, past) and line_end(text, 0) < size {
      [first_line_break(text[line_end(text, 0)..], past)]
        + pieces_of(syntax, text[size..], past.after(:line_break, ['\n']))
    } else {
      pieces_of(syntax, text[size..], past)
    }
    :refused(_) => []
  }
}

// The token for the line ending that a text starts with.
pub spec fn first_line_break(text: [u8], past: Past) -> Piece {
  require text.size > 0

  size = if text[0] == '\r' and text.get(1) == '\n' { 2 } else { 1 }
  Piece { kind: :line_break, text: ['\n'], size, rest: text[size..], past }
}

// The end of a text, and what came before it.
pub spec data Remainder { text: List<u8>, past: Past }

// The text from the first place where it's refused. It's empty if the whole text scans.
pub spec fn unread(syntax: Syntax, text: [u8], past: Past) -> Remainder {
  decreases text.size

  match lexemes.read(syntax, text, past) {
    :token(_, size) | :dropped(size) =>
      unread(syntax, text[size..], past_after_lexeme(syntax, text, past))
    :refused(_) => Remainder { text, past }
  }
}

pub spec fn past_after_lexeme(syntax: Syntax, text: [u8], past: Past) -> Past {
  match lexemes.read(syntax, text, past) {
    :token(kind, size) => past.after(kind, text[..size])
    :dropped(size) if break_matters(syntax.line_breaks, past) and line_end(text, 0) < size =>
      past.after(:line_break, ['\n'])
    else => past
  }
}

// Whether a line break would matter at a place.
pub spec fn break_matters(rules: LineBreaks, past: Past) -> Bool {
  not past.is_after_break
    and past.kind is some(kind)
    and matters_after(rules, kind, past.text, false)
}

// Whether a line break matters after a token, given whether one did before it.
pub spec fn matters_after(
  rules: LineBreaks,
  kind: Kind,
  text: [u8],
  mattered_before: Bool,
) -> Bool {
  opaque

  claim if kind == :line_break { not result }

  if kind is :line_comment | :block_comment { return mattered_before }
  if kind == :pattern { return rules.after_strings }
  if kind == :line_break or (any entry in rules.not_after { entry.bytes == text }) { return false }

  (any entry in rules.after { entry.bytes == text })
    or (kind == :word and rules.after_words)
    or (kind == :number and rules.after_numbers)
    or (kind == :string and rules.after_strings)
    or (kind == :operator and rules.after_operators)
}

// The tokens are these pieces of a text of this size, each at its own offset.
pub spec fn are_pieces(tokens: [Token], pieces: [Piece], size: Int) -> Bool {
  tokens.size == pieces.size and every i, token in tokens {
    token.kind == pieces[i].kind
      and token.text.bytes == pieces[i].text
      and token.start + pieces[i].size == token.end()
      and token.end() + pieces[i].rest.size == size
  }
}
