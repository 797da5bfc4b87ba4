// Defines what the tokens before a place have to do with how it's read.
import ../patterns { PatternForm, Permission }
import ../token { Kind, Token }

// The last token that's neither a comment nor a line break, if there is one, and whether a line
// break that matters has come since.
pub spec data Past { kind: Kind?, text: List<u8>, is_after_break: Bool }

pub spec fn no_past() -> Past { Past { kind: none, text: [], is_after_break: false } }

pub spec fn Past.after(self, kind: Kind, text: [u8]) -> Past {
  if kind is :line_comment | :block_comment { return self }
  if kind is :line_break { return Past { ..self, is_after_break: true } }
  Past { kind, text, is_after_break: false }
}

pub spec fn past_of(tokens: [Token]) -> Past {
  last = tokens.last() else return no_past()
  past_of(tokens[..tokens.size - 1]).after(last.kind, last.text.bytes)
}

pub spec fn permission(form: PatternForm, past: Past) -> Permission {
  opaque

  if past.kind is none or (past.is_after_break and form.opens_after_line_break) { return :allowed }
  if names(form.after, past) { return :allowed }
  if names(form.not_after, past) { return :forbidden }
  if names(form.unclear_after, past) { return :unclear }
  if past.kind == :operator { :allowed } else { :forbidden }
}

spec fn names(entries: [Text], past: Past) -> Bool {
  past.kind != :pattern and any entry in entries { entry.bytes == past.text }
}
