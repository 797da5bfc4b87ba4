// The limits that README.md lists. Each changes what a text means to its real reader, with no
// error.
import squeeze { CommentForm, LineBreaks, NumberForm, Syntax, digits }
import ./helpers { queries, squeezed }

test "a space can't be declared to matter" {
  expect squeezed(Syntax { operators: [".", ":"] }, "div .a :hover") == "div.a:hover"
}

test "a comment's opener needs no space after it" {
  syntax = Syntax { ..queries, operators: ["-"] }
  expect squeezed(syntax, "SELECT 5--3") == "SELECT 5"
}

test "a line comment doesn't carry on after a backslash" {
  syntax = Syntax { comments: [CommentForm { open: "//", protected_by: ["!"] }] }
  expect squeezed(syntax, "a // x \\\nb\nc") == "a b c"
  expect squeezed(syntax, "a //! x \\\nb\nc") == "a//! x \\\nb c"
}

test "a hexadecimal number that ends in E isn't kept apart from a sign" {
  hexadecimal = NumberForm { prefix: "0x", digits: "{digits}abcdefABCDEF" }
  syntax = Syntax { operators: ["+"], numbers: [hexadecimal, NumberForm { exponent_marks: "eE" }] }
  expect squeezed(syntax, "0xFE + 1") == "0xFE+1"
}

test "a protected comment may be joined to the line above" {
  syntax = Syntax {
    operators: ["(", ")"],
    comments: [CommentForm { open: "//", protected_by: ["go:"] }],
    line_breaks: LineBreaks { after_words: true },
  }

  expect squeezed(syntax, "var (\n//go:embed a\na b\n)") == "var(//go:embed a\na b\n)"
}

test "a comment inside another is kept or removed with it" {
  form = CommentForm { open: "/*", close: "*/", nests: true, protected_by: ["!"] }
  syntax = Syntax { comments: [form] }
  expect squeezed(syntax, "a /* x /*! keep */ */ b") == "a b"
  expect squeezed(syntax, "a /*! x /* y */ z */ b") == "a/*! x /* y */ z */b"
}

test "a protected line comment at the end may have no line feed" {
  expect squeezed(queries, "a ; --! keep\n") == "a;--! keep"
}
