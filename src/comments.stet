// Comments, which are removed unless they're protected.
import ./errors { InvalidSyntax, check_required, has_no_space }
import ./position { line_ends }
import ./spec/forms

// Some readers end a line at these, and others don't.
const unicode_line_ends: [Str] = ["\u{85}", "\u{2028}", "\u{2029}"]

// One way to write a comment.
pub data CommentForm {
  open: Text,
  // With no closer, the comment runs to the end of its line.
  close: Text? = none,
  // Whether each opener inside a block comment needs a closer of its own. A line comment can't
  // nest.
  nests: Bool = false,
  // A comment is kept if the text between its delimiters starts with one of these, such as "!" or
  // " @license". The empty text protects them all. None may contain the whole closer, or in a line
  // comment LF or CR, and none may make the comment start with a longer token or opener.
  protected_by: List<Text> = [],
}

// What the search for a closer needs in order to move forward, and a space to break up a delimiter.
internal spec fn CommentForm.is_valid(self) -> Bool {
  @open.size > 0
    and has_no_space(@open.bytes)
    and if @close is some(close) { close.size > 0 and has_no_space(close.bytes) }
}

internal fn CommentForm.check(self) {
  claim if succeeds { @is_valid() }

  check_required("comment opener", @open)
  if @close is some(close) {
    @check_closer(close)
  } else if @nests {
    // It would be read as a line comment, and take the code after its closer with it.
    fail InvalidSyntax { part: "comment opener", value: @open, problem: :no_closer }
  }

  for marker in @protected_by { @check_marker(marker) }
}

fn CommentForm.check_closer(self, close: Str) {
  claim if succeeds { close.size > 0 and has_no_space(close.bytes) }

  check_required("comment closer", close)

  // Each inner opener would end the comment, and the rest of the comment would be kept as code.
  if @nests and @open.starts_with(close) {
    fail InvalidSyntax { part: "comment closer", value: close, problem: :starts_opener }
  }
}

// A marker is looked for in a comment's body, so one that includes the comment's end would let the
// comment be dropped.
fn CommentForm.check_marker(self, marker: Str) {
  if @close is some(close) {
    if marker.contains(close) {
      fail InvalidSyntax { part: "comment marker", value: marker, problem: :has_closer }
    }
  } else if marker.bytes.find_in(line_ends) is not none {
    fail InvalidSyntax { part: "comment marker", value: marker, problem: :has_line_break }
  }
}

// Returns the size of the comment whose opener the text starts with, or none if it isn't closed. A
// line comment doesn't include the line break after it.
internal fn CommentForm.full_size(self, text: [u8]) -> Size? {
  proved require @is_valid() and text.size >= @open.size
  claim if result is some(size) { @open.size + (@close?.size else 0) <= size <= text.size }
  claim result == forms.comment_size(self, text)

  close = @close else return @open.size + text[@open.size..].find_in_or_end(line_ends)

  var at = @open.size, depth = 1
  while at < text.size {
    invariant forms.block_end(self, close.bytes, text, at, depth) == forms.comment_size(self, text)

    if text[at..].starts_with(close) {
      at += close.size
      depth -= 1
      if depth == 0 { return at }
    } else if @nests and text[at..].starts_with(@open) {
      at += @open.size
      depth += 1
    } else {
      at += 1
    }
  }

  none
}

// Says whether some reader would end the comment that the text starts with anywhere but at `size`.
// Squeezing it could then turn the rest of the comment into code, or drop the code that follows it.
internal fn CommentForm.has_unclear_end(self, text: [u8], size: Size) -> Bool {
  proved require @open.size <= size <= text.size
  claim result == forms.has_unclear_end(self, text, size)

  if @close is not none { return false }
  if text.get(size) == '\r' and text.get(size + 1) != '\n' { return true }

  body = text[@open.size..size]
  not body.is_ascii() and unicode_line_ends.any(ending => body.contains(ending))
}

// Takes a whole comment. Its closer is left out of the test, so that "*" doesn't protect /**/.
internal fn CommentForm.protects(self, comment: [u8]) -> Bool {
  proved require comment.size >= @open.size + (@close?.size else 0)
  claim result == forms.is_protected(self, comment)

  body = comment[@open.size..comment.size - (@close?.size else 0)]
  @protected_by.any(marker => body.starts_with(marker))
}
