// Says where patterns may stand among a text's tokens. This looks at the answer, and not at how the
// scanner chooses a match or finds a closer.
import ../syntax { Syntax }
import ../token { Kind, Token }
import ./contexts { Past, past_of, permission }
import ./forms { is_line_end }

// A pattern stands only where a form may open and its opener comes next, and an operator never
// does. No pattern holds LF or CR.
pub spec fn are_in_place(tokens: [Token], syntax: Syntax, source: [u8]) -> Bool {
  opaque

  every i, token in tokens {
    token.start <= source.size
      and is_in_place(
        syntax,
        token.kind,
        token.text.size,
        source[token.start..],
        past_of(tokens[..i]),
      )
  }
}

pub spec fn is_in_place(syntax: Syntax, kind: Kind, size: Int, text: [u8], past: Past) -> Bool {
  may_open = any form in syntax.patterns {
    appears_at(text, form.open.bytes, 0) and permission(form, syntax.line_breaks, past) == :allowed
  }

  (kind != :operator or not may_open)
    and (kind != :pattern or (may_open and is_one_line(text, 0, size)))
}

pub spec fn is_one_line(text: [u8], start: Int, end: Int) -> Bool {
  every at in max(start, 0)..min(end, text.size) { not is_line_end(text[at]) }
}
