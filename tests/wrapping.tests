// Wrapping long lines at the spaces that remain.
import squeeze { CommentForm, NumberForm, StringForm, Syntax, WordForm }
import ./helpers { refusal }

// No line break matters.
fn with_width(line_width: Int?) -> Syntax {
  Syntax {
    operators: ["(", ")", ",", ";", "=", "-", "/"],
    words: WordForm { allows_unicode: true },
    numbers: [NumberForm {}],
    strings: [StringForm { open: "'", close: "'", is_multiline: true }],
    comments: [CommentForm { open: "--", protected_by: ["!"] }],
    line_width,
  }
}

test "a syntax has no width by default, and one below 1 is refused" {
  expect Syntax {}.line_width is none
  expect refusal(with_width(each(1, 80, Int.max_value()))) is none

  width = each(0, -1, Int.min_value())
  expect refusal(with_width(width)) == "the line width \"{width}\" is less than 1"
}
