// Says what may lie between the tokens of a text. These rules look at the answer, and don't depend
// on how the scanner chooses a match.
import ../comments { CommentForm }
import ../line_breaks { LineBreaks }
import ../token { Token }
import ./forms { is_line_end }
import ./scanning { matters_after }

// Up to `end`, all of the source outside the tokens is whitespace and unprotected comments. A line
// break doesn't split a gap, since it may stand inside a comment.
pub spec fn leave_only_filler(
  tokens: [Token],
  comments: [CommentForm],
  source: [u8],
  end: Int,
) -> Bool {
  last = tokens.last() else return is_filler(comments, source, 0, end)
  earlier = tokens[..tokens.size - 1]
  if last.kind is :line_break { return leave_only_filler(earlier, comments, source, end) }

  is_filler(comments, source, last.start + last.text.size, end)
    and leave_only_filler(earlier, comments, source, last.start)
}

pub spec fn is_filler(comments: [CommentForm], source: [u8], start: Int, end: Int) -> Bool {
  decreases max(source.size - start, 0)
  claim if result { start <= end }

  if not (0 <= start < end and start < source.size) { return start == end }
  if source[start].is_space() { return is_filler(comments, source, start + 1, end) }

  any form in comments {
    removable_size(form, source[start..]) is some(size)
      and is_filler(comments, source, start + size, end)
  }
}

// The size of the whole, unprotected comment that the text starts with, if it has one of this form.
pub spec fn removable_size(form: CommentForm, text: [u8]) -> Int? {
  if not appears_at(text, form.open.bytes, 0) { return none }
  size = try forms.comment_size(form, text)
  if forms.is_protected(form, text[..size]) { none } else { size }
}

// Up to `end`, no line ending is passed over where one matters, and there's a token for one only
// where it matters.
pub spec fn have_the_line_breaks(
  tokens: [Token],
  rules: LineBreaks,
  source: [u8],
  end: Int,
) -> Bool {
  last = tokens.last() else return true
  earlier = tokens[..tokens.size - 1]

  is_lost =
    break_matters_after(tokens, rules) and has_line_end(source, last.start + last.text.size, end)
  is_made_up = last.kind is :line_break and not break_matters_after(earlier, rules)
  not is_lost and not is_made_up and have_the_line_breaks(earlier, rules, source, last.start)
}

pub spec fn break_matters_after(tokens: [Token], rules: LineBreaks) -> Bool {
  last = tokens.last() else return false
  matters_after(
    rules,
    last.kind,
    last.text.bytes,
    break_matters_after(tokens[..tokens.size - 1], rules),
  )
}

pub spec fn has_line_end(source: [u8], start: Int, end: Int) -> Bool {
  any at in max(start, 0)..min(end, source.size) { is_line_end(source[at]) }
}
