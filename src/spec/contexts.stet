// Defines what the tokens before a place have to do with how it's read.
import ../line_breaks { LineBreaks }
import ../patterns { PatternForm, Permission }
import ../token { Kind, Token }
import ./forms { is_line_end }
import ./scanning { break_matters }

// The last token that's neither a comment nor a line break, if there is one, and whether a line
// break has come since: as a token, or inside a protected comment.
pub spec data Past { kind: Kind?, text: List<u8>, is_after_break: Bool, has_break_in_comment: Bool }

pub spec fn no_past() -> Past {
  Past { kind: none, text: [], is_after_break: false, has_break_in_comment: false }
}

pub spec fn Past.after(self, kind: Kind, text: [u8]) -> Past {
  if kind is :line_comment | :block_comment {
    return Past { ..self, has_break_in_comment: @has_break_in_comment or holds_line_end(text) }
  }

  if kind is :line_break { return Past { ..self, is_after_break: true } }
  Past { kind, text, is_after_break: false, has_break_in_comment: false }
}

pub spec fn holds_line_end(text: [u8]) -> Bool {
  any byte in text { is_line_end(byte) }
}

pub spec fn past_of(tokens: [Token]) -> Past {
  last = tokens.last() else return no_past()
  past_of(tokens[..tokens.size - 1]).after(last.kind, last.text.bytes)
}

// Whether a line break that matters has come since the last token of code, or would have if every
// comment were removed.
pub spec fn is_on_new_line(breaks: LineBreaks, past: Past) -> Bool {
  past.is_after_break or (past.has_break_in_comment and break_matters(breaks, past))
}

pub spec fn permission(form: PatternForm, breaks: LineBreaks, past: Past) -> Permission {
  opaque

  if past.kind is none or (is_on_new_line(breaks, past) and form.opens_after_line_break) {
    return :allowed
  }

  if names(form.after, past) { return :allowed }
  if names(form.not_after, past) { return :forbidden }
  if names(form.unclear_after, past) { return :unclear }
  if past.kind == :operator { :allowed } else { :forbidden }
}

spec fn names(entries: [Text], past: Past) -> Bool {
  past.kind != :pattern and any entry in entries { entry.bytes == past.text }
}
