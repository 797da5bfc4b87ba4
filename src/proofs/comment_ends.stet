// No accepted text has a line comment that one reader would end sooner than another. This says what
// such a comment looks like, character by character, and not which ones are refused.
import ../spec/contexts { Past }
import ../spec/lexemes { rules_of, winning_pattern, winning_rule }
import ../spec/scanning { past_after_lexeme, unread }
import ../syntax { Syntax }
import ./boundaries

// This covers the comments that are removed as well as those that are protected.
pub spec fn line_comments_end_clearly(syntax: Syntax, text: [u8], past: Past) -> Bool {
  decreases text.size

  match lexemes.read(syntax, text, past) {
    :token(_, size) | :dropped(size) => is_clear(syntax, text, past, size)
      and line_comments_end_clearly(syntax, text[size..], past_after_lexeme(syntax, text, past))
    :refused(_) => text.size == 0
  }
}

// If the lexeme that the text starts with is a line comment, it's just the rest of its line.
spec fn is_clear(syntax: Syntax, text: [u8], past: Past, size: Int) -> Bool {
  if winning_pattern(syntax, text, past) is none
      and winning_rule(syntax, text, past) is some(:comment(form))
      and form.close is none {
    (size == text.size
        or appears_at(text, "\n".bytes, size)
        or appears_at(text, "\r\n".bytes, size))
      and every at in form.open.size..size { not may_end_line(text, at) }
  }
}

spec fn may_end_line(text: [u8], at: Int) -> Bool {
  0 <= at < text.size
    and utf8_whole(text, at)
    and utf8_point(text, at) is 0x0a | 0x0d | 0x85 | 0x2028 | 0x2029
}

pub proof fn accepted_text_is_clear(syntax: Syntax, text: [u8], past: Past) {
  require is_utf8(text), every rule in rules_of(syntax) { rule.is_valid() }
  require unread(syntax, text, past).text.size == 0
  decreases text.size
  claim line_comments_end_clearly(syntax, text, past)

  if lexemes.read(syntax, text, past) is :token(_, size) | :dropped(size) {
    lexeme_is_clear(syntax, text, past, size)
    boundaries.lexeme_is_whole(syntax, text, past, size)
    accepted_text_is_clear(syntax, text[size..], past_after_lexeme(syntax, text, past))
  }
}

proof fn lexeme_is_clear(syntax: Syntax, text: [u8], past: Past, size: Int) {
  require is_utf8(text), every rule in rules_of(syntax) { rule.is_valid() }
  require lexemes.read(syntax, text, past) is :token(_, end) | :dropped(end) and end == size
  claim is_clear(syntax, text, past, size)
}
