// Whatever the scanner passes over is whitespace or an unprotected comment.
import ../comments { CommentForm }
import ../spec/between { is_filler, leave_only_filler, removable_size }
import ../spec/lexemes { best_rule, rules_of }
import ../syntax { Syntax }
import ../token { Token }

pub proof fn only_filler_is_dropped(
  syntax: Syntax,
  tokens: [Token],
  source: [u8],
  at: Int,
  size: Int,
) {
  require 0 <= at < source.size, lexemes.read(syntax, source[at..]) == :dropped(size)
  require leave_only_filler(tokens, syntax.comments, source, at)
  claim leave_only_filler(tokens, syntax.comments, source, at + size)

  unfold lexemes.read(syntax, source[at..])
  if source[at].is_space() {
    prove every i in at..at + size { source[at..][i - at].is_space() }
    whitespace_is_filler(syntax.comments, source, at, at + size)
  } else if best_rule(rules_of(syntax), source[at..]) is some(:comment(form)) {
    prove syntax.comments.has(form) by { unfold rules_of(syntax) }
    prove removable_size(form, source[at..]) == size
    prove is_filler(syntax.comments, source, at + size, at + size)
  }

  gap_grows(tokens, syntax.comments, source, at, at + size)
}

proof fn whitespace_is_filler(comments: [CommentForm], source: [u8], start: Int, end: Int) {
  require 0 <= start <= end <= source.size, every i in start..end { source[i].is_space() }
  decreases end - start
  claim is_filler(comments, source, start, end)

  if start < end { whitespace_is_filler(comments, source, start + 1, end) }
}

proof fn gap_grows(tokens: [Token], comments: [CommentForm], source: [u8], at: Int, end: Int) {
  require leave_only_filler(tokens, comments, source, at), is_filler(comments, source, at, end)
  claim leave_only_filler(tokens, comments, source, end)

  if tokens.last() is some(last) {
    if last.kind is :line_break {
      gap_grows(tokens[..tokens.size - 1], comments, source, at, end)
    } else {
      filler_joins(comments, source, last.start + last.text.size, at, end)
    }
  } else {
    filler_joins(comments, source, 0, at, end)
  }
}

proof fn filler_joins(comments: [CommentForm], source: [u8], start: Int, middle: Int, end: Int) {
  require is_filler(comments, source, start, middle), is_filler(comments, source, middle, end)
  decreases max(middle - start, 0)
  claim is_filler(comments, source, start, end)

  if start == middle { return }
  if source[start].is_space() {
    filler_joins(comments, source, start + 1, middle, end)
  } else if comments.first_where(
    form => removable_size(form, source[start..]) is some(size)
      and is_filler(comments, source, start + size, middle)
  ) is some(found) {
    filler_joins(
      comments,
      source,
      start + (removable_size(found, source[start..]) else 0),
      middle,
      end,
    )
  }
}
