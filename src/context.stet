// What the text before a place has to do with how that place is read.
import ./spec/contexts { Past, past_of }
import ./token { Kind, Token }

pub data Context {
  // The last token that's neither a comment nor a line break. There's no kind if there's no such
  // token.
  kind: Kind? = none,
  text: Str = "",
  // Whether a line break that matters has come since.
  is_after_break: Bool = false,
}

pub spec fn Context.past(self) -> Past {
  Past { kind: @kind, text: @text.bytes, is_after_break: @is_after_break }
}

// Returns the context at the end of these tokens, by looking back over their last comments.
pub fn Context.following(tokens: [Token]) -> Context {
  claim result.past() == past_of(tokens)

  var is_after_break = false
  for index, token in reverse tokens {
    invariant past_of(tokens)
      == if is_after_break {
        Past { ..past_of(tokens[..index]), is_after_break }
      } else {
        past_of(tokens[..index])
      }

    if token.kind is :line_break {
      is_after_break = true
    } else if token.kind is not :line_comment | :block_comment {
      return Context { kind: token.kind, text: token.text, is_after_break }
    }
  }

  Context { is_after_break }
}

// Returns the context one token later.
pub fn Context.after(self, token: Token) -> Context {
  claim result.past() == @past().after(token.kind, token.text.bytes)

  match token.kind {
    :line_comment | :block_comment => self
    :line_break => Context { ..self, is_after_break: true }
    :word | :number | :string | :operator | :pattern => Context {
      kind: token.kind,
      text: token.text,
    }
  }
}
