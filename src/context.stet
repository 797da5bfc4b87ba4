// What the text before a place has to do with how that place is read.
import ./line_breaks { LineBreaks }
import ./position { line_ends }
import ./spec/contexts { Past, holds_line_end, no_past, past_of }
import ./token { Kind, Token }

pub data Context {
  // The last token that's neither a comment nor a line break. There's no kind if there's no such
  // token.
  kind: Kind? = none,
  text: Str = "",
  // Whether a line break that matters has come since.
  is_after_break: Bool = false,
  // Whether a protected comment has come since that holds a line break, even one that wouldn't
  // matter.
  has_break_in_comment: Bool = false,
}

pub spec fn Context.past(self) -> Past {
  Past {
    kind: @kind,
    text: @text.bytes,
    is_after_break: @is_after_break,
    has_break_in_comment: @has_break_in_comment,
  }
}

// Where no context is kept, any past would do.
pub spec fn past_in(context: Context?) -> Past { context?.past() else no_past() }

// Says whether a line break that matters has come since the token, or would have if every comment
// were removed.
internal fn Context.is_on_new_line(self, breaks: LineBreaks) -> Bool {
  proved require breaks.is_valid()
  claim result == contexts.is_on_new_line(breaks, @past())

  if @is_after_break { return true }
  @has_break_in_comment
    and @kind is some(kind)
    and breaks.matters_after(kind, @text, mattered_before: false)
}

// Returns the context at the end of these tokens, by looking back over their last comments.
pub fn Context.following(tokens: [Token]) -> Context {
  claim result.past() == past_of(tokens)

  has_break_in_comment = last_comments_hold_a_break(tokens)
  var is_after_break = false
  for index, token in reverse tokens {
    invariant past_of(tokens) == Past {
      ..past_of(tokens[..index]),
      is_after_break: is_after_break or past_of(tokens[..index]).is_after_break,
      has_break_in_comment,
    }

    if token.kind is :line_break {
      is_after_break = true
    } else if token.kind is not :line_comment | :block_comment {
      return Context { kind: token.kind, text: token.text, is_after_break, has_break_in_comment }
    }
  }

  Context { is_after_break, has_break_in_comment }
}

// Returns the context one token later.
pub fn Context.after(self, token: Token) -> Context {
  claim result.past() == @past().after(token.kind, token.text.bytes)

  match token.kind {
    :line_comment | :block_comment => Context {
      ..self,
      has_break_in_comment: @has_break_in_comment or holds_a_break(token),
    }
    :line_break => Context { ..self, is_after_break: true }
    :word | :number | :string | :operator | :pattern => Context {
      kind: token.kind,
      text: token.text,
    }
  }
}

// Returns the context one token earlier, given the tokens before that one. Looking all the way back
// from each of a long row of comments would take quadratic time, so only a comment that holds a
// line break looks back, and only as far as the last one that did.
pub fn Context.before(self, token: Token, earlier: [Token]) -> Context {
  proved require @past() == past_of(earlier).after(token.kind, token.text.bytes)
  claim result.past() == past_of(earlier)

  if token.kind is not :line_comment | :block_comment { return Context.following(earlier) }
  if not holds_a_break(token) { return self }
  Context { ..self, has_break_in_comment: last_comments_hold_a_break(earlier) }
}

fn last_comments_hold_a_break(tokens: [Token]) -> Bool {
  claim result == past_of(tokens).has_break_in_comment

  for token in reverse tokens {
    if token.kind is :line_comment | :block_comment {
      if holds_a_break(token) { return true }
    } else if token.kind is not :line_break {
      return false
    }
  }

  false
}

fn holds_a_break(comment: Token) -> Bool {
  claim result == holds_line_end(comment.text.bytes)

  comment.text.bytes.find_in(line_ends) is not none
}
