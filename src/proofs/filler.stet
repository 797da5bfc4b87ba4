// Whatever the scanner passes over is whitespace or an unprotected comment.
import ../comments { CommentForm }
import ../spec/between { is_filler, leave_only_filler, removable_size }
import ../spec/contexts { Past }
import ../spec/lexemes
import ../syntax { Syntax }
import ../token { Token }

pub proof fn only_filler_is_dropped(
  syntax: Syntax,
  tokens: [Token],
  source: [u8],
  at: Int,
  past: Past,
  size: Int,
) {
  require 0 <= at < source.size, lexemes.read(syntax, source[at..], past) == :dropped(size)
  require leave_only_filler(tokens, syntax.comments, source, at)
  claim leave_only_filler(tokens, syntax.comments, source, at + size)

  gap_grows(tokens, syntax.comments, source, at, at + size)
}

proof fn gap_grows(tokens: [Token], comments: [CommentForm], source: [u8], at: Int, end: Int) {
  require leave_only_filler(tokens, comments, source, at), is_filler(comments, source, at, end)
  claim leave_only_filler(tokens, comments, source, end)

  if tokens.last() is some(last) {
    if last.kind is :line_break {
      gap_grows(tokens[..tokens.size - 1], comments, source, at, end)
    } else {
      filler_joins(comments, source, last.start + last.text.size, at, end)
    }
  }
}

proof fn filler_joins(comments: [CommentForm], source: [u8], start: Int, middle: Int, end: Int) {
  require is_filler(comments, source, start, middle), is_filler(comments, source, middle, end)
  decreases max(middle - start, 0)
  claim is_filler(comments, source, start, end)

  if start == middle { return }
  if source[start].is_space() {
    filler_joins(comments, source, start + 1, middle, end)
  } else if comments.first_where(
    form => removable_size(form, source[start..]) is some(size)
      and is_filler(comments, source, start + size, middle)
  ) is some(found) {
    filler_joins(
      comments,
      source,
      start + (removable_size(found, source[start..]) else 0),
      middle,
      end,
    )
  }
}
