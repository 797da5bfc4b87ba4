// Says what has to stay the same whichever comments are protected.
import ../comments { CommentForm }
import ../syntax { Syntax }
import ../token { Kind, Token }

// A word, a number, an operator, a string or a pattern, and its offset.
pub spec data Code { kind: Kind, text: List<u8>, start: Int }

pub spec fn is_code(kind: Kind) -> Bool { kind is not :line_comment | :block_comment | :line_break }

pub spec fn code_of(tokens: [Token]) -> List<Code> {
  decreases tokens.size

  first = tokens.first() else return []
  if not is_code(first.kind) { return code_of(tokens[1..]) }
  [Code { kind: first.kind, text: first.text.bytes, start: first.start }] + code_of(tokens[1..])
}

// The same syntax, with no comment protected.
pub spec fn without_markers(syntax: Syntax) -> Syntax {
  Syntax { ..syntax, comments: syntax.comments.map(form => unprotected(form)) }
}

pub spec fn unprotected(form: CommentForm) -> CommentForm {
  CommentForm { ..form, protected_by: [] }
}
