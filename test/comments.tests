import squeeze { CommentForm, Position, ScanError, StringForm, Syntax }
import ./helpers { kinds, refusal, scan_error, squeezed }

const syntax = Syntax {
  operators: ["/", "*", "+", "(", ")", "<", "!", "--"],
  strings: [StringForm { open: "'", close: "'" }],
  comments: [
    CommentForm { open: "//", protected_by: ["!"] },
    CommentForm { open: "/*", close: "*/", protected_by: ["*", " @license"] },
    CommentForm { open: "(*", close: "*)", nests: true },
    CommentForm { open: "<!--" },
    CommentForm { open: "#", protected_by: [""] },
  ],
}

test "a comment is removed like whitespace" {
  comment = each("/* it's */", "/**/", "/*/ */", "// it's\n", "//\r\n", "(* (* c *) d *)")
  expect squeezed(syntax, "{comment}a{comment}b{comment}+{comment}") == "a b+"
}

test "a line comment can end the text" { expect squeezed(syntax, "a // b") == "a" }

test "comments nest only if that's declared" { expect squeezed(syntax, "/* /* */ a") == "a" }

test "every comment that's accepted as nesting does nest" {
  open = List.filled_by(each(1..=3), _ => each("(", "*")).join("")
  close = List.filled_by(each(1..=3), _ => each("(", "*")).join("")
  nesting = Syntax { comments: [CommentForm { open, close: each(close, none), nests: true }] }
  if refusal(nesting) is none {
    expect squeezed(nesting, "a {open} b {open} c {close} d {close} e") == "a e"
  }
}

test "a nested opener shares no character with a closer" {
  expect squeezed(syntax, "(* (*) *) a *) b") == "b"
}

test "a long opener is seen across a gap" {
  long = Syntax { operators: ["#"], comments: [CommentForm { open: "#comment" }] }
  expect squeezed(long, "# comment # commend") == "# comment#commend"
}

test "a comment inside a string isn't one" {
  expect squeezed(syntax, "'/* a */ // b' + c") == "'/* a */ // b'+c"
}

test "closing a gap never opens a comment" {
  expect squeezed(syntax, "a / / b / * c * / ( * )") == "a/ /b/ *c*/( *)"
  expect squeezed(syntax, "a < ! -- b") == "a< !--b"
  expect squeezed(syntax, "a / /** b */ / c") == "a/ /** b *//c"
}

test "a protected comment comes through whole" {
  comment = each("/** a\r\n  b */", "/* @license  MIT */", "/***/")
  expect squeezed(syntax, "a {comment} b") == "a{comment}b"
  expect kinds(syntax, "{comment} //! a") == [:block_comment, :line_comment]
}

test "a protected line comment is ended by a line break, unless it's last" {
  expect squeezed(syntax, "a //! b  \r\n\r\n  c #\n # d\n") == "a//! b  \nc#\n# d"
}

test "a comment's opener can be a word" {
  basic = Syntax { comments: [CommentForm { open: "REM" }] }
  expect squeezed(basic, "REM a note\nREMAINDER  X") == "REMAINDER X"
}

test "a comment that isn't closed is refused at its start" {
  source = "a " + each("/*", "/*/", "/** b", "(* (* b *)")
  position = Position { offset: 2, line: 1, column: 3 }
  expect scan_error(syntax, source) == ScanError { problem: :unclosed_comment, position }
}

test "a comment form that can't work is refused" {
  expect refusal(Syntax { comments: [CommentForm { open: "" }] })
    == `the comment opener "" is empty`
  expect refusal(Syntax { comments: [CommentForm { open: "#", close: "" }] })
    == `the comment closer "" is empty`
  expect refusal(Syntax { operators: ["--"], comments: [CommentForm { open: "--" }] })
    == `the opener "--" is also declared as something else`
}

test "a comment can't be declared to nest if its opener would be read as its closer" {
  form = CommentForm { open: each("#", "#("), close: "#", nests: true }
  expect refusal(Syntax { comments: [form] })
    == `the comment closer "#" also starts its opener, so the comment can't nest`
  expect refusal(Syntax { comments: [CommentForm { ..form, nests: false }] }) is none
}
