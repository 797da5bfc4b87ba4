// Wrapping long lines at the spaces that remain.
import squeeze {
  CommentForm, LineBreaks, NumberForm, PatternForm, Squeezer, StringForm, Syntax, WordForm,
}
import ./helpers { refusal, scripts, slashes, squeezed }

// No line break matters.
fn with_width(line_width: Int?) -> Syntax {
  Syntax {
    operators: ["(", ")", ",", ";", "=", "-", "/"],
    words: WordForm { allows_unicode: true },
    numbers: [NumberForm {}],
    strings: [StringForm { open: "'", close: "'", is_multiline: true }],
    comments: [CommentForm { open: "--", protected_by: ["!"] }],
    line_width,
  }
}

test "a syntax has no width by default, and one below 1 is refused" {
  expect Syntax {}.line_width is none
  expect refusal(with_width(each(1, 80, Int.max_value()))) is none

  width = each(0, -1, Int.min_value())
  expect refusal(with_width(width)) == "the line width \"{width}\" is less than 1"
}

fn wrapped(width: Int?, source: Str) -> Text { squeezed(with_width(width), source) }

const query = "select a , b from t where a = 1"

test "a line of exactly the width fits" {
  expect wrapped(none, query) == "select a,b from t where a=1"
  expect wrapped(each(27, Int.max_value()), query) == "select a,b from t where a=1"
  expect wrapped(26, query) == "select a,b from t where\na=1"
}

test "the README's example" {
  syntax = Syntax { operators: [",", "="], line_width: 14 }
  expect squeezed(syntax, "select a , b from t where a = c") == "select a,b\nfrom t where\na=c"
}

test "each line takes as much as fits" {
  expect wrapped(15, query) == "select a,b from\nt where a=1"
  expect wrapped(14, query) == "select a,b\nfrom t where\na=1"
}

test "a line feed maps as its space did" {
  compact = Squeezer.new(with_width(14)).squeeze(query)
  expect compact.original_offset(10) == 12
  expect compact.original_offset(11) == 13
}

test "no gap is opened, so a line may still be too long" {
  expect wrapped(5, "x in ( 1 , 2 , 3 , 4 ) or y") == "x\nin(1,2,3,4)or\ny"
}

test "a space between operators can be wrapped" {
  expect wrapped(5, "a - - b") == "a- -b"
  expect wrapped(4, "a - - b") == "a-\n-b"
}

test "no string, comment or pattern is split" {
  expect wrapped(8, "say 'one two three' as x y") == "say'one two three'as\nx y"
  expect wrapped(5, "ab --! c d e\nfg hi jk") == "ab--! c d e\nfg hi\njk"
  expect squeezed(Syntax { ..scripts, line_width: 1 }, "x = / a b / g /*! c d */")
    == "x=/ a b /\ng/*! c d */"
}

test "a line also ends inside a string, and its ending doesn't count" {
  ending = each("\r\n", "\n", "\r")
  source = "ab cd 'x{ending}y' ef gh ij"
  expect wrapped(7, source) == "ab cd'x{ending}y'ef gh\nij"
  expect wrapped(6, source) == "ab\ncd'x{ending}y'ef\ngh ij"
}

test "a line also ends inside a protected comment, and nowhere but at LF or CR" {
  syntax = Syntax { ..scripts, line_width: 8 }
  ending = each("\r\n", "\n", "\r")
  expect squeezed(syntax, "a b /*!{ending}*/ c d e f") == "a b/*!{ending}*/c d e\nf"

  other = each("\u{c}", "\u{85}", "\u{2028}")
  expect squeezed(syntax, "a b /*!{other}*/ c d") == "a\nb/*!{other}*/c\nd"
}

test "the width counts bytes" {
  expect wrapped(7, "éé ab cd") == "éé ab\ncd"
  expect wrapped(6, "éé ab cd") == "éé\nab cd"
}

test "a line break that matters starts a new line" {
  syntax = Syntax { ..with_width(6), line_breaks: LineBreaks { after: [";"] } }
  expect squeezed(syntax, "ab cd ;\nef gh ij") == "ab cd;\nef gh\nij"
}

test "the narrowest width wraps at every space" {
  expect wrapped(1, "a b c") == "a\nb\nc"
  expect wrapped(1, "") == ""
}

test "a space stays where a line break would matter" {
  syntax = Syntax { ..with_width(1), line_breaks: LineBreaks { after_words: true } }
  expect squeezed(syntax, "let a = 1 b - - c d") == "let a=1\nb-\n-c d"
}

test "a space that has to stay is passed over, so an earlier one may be wrapped" {
  line_breaks = LineBreaks { after: ["return"] }
  expect squeezed(Syntax { ..with_width(10), line_breaks }, "a return b c") == "a return b\nc"
  expect squeezed(Syntax { ..with_width(9), line_breaks }, "a return b c") == "a\nreturn b\nc"
}

test "a protected comment doesn't change whether a space has to stay" {
  // The comment and the word after it would make this operator.
  syntax = Syntax {
    ..scripts,
    operators: scripts.operators + ["/*!*/b"],
    line_breaks: LineBreaks { after_words: true },
    line_width: 1,
  }

  expect squeezed(syntax, "a /*!*/ b") == "a/*!*/ b"
  expect squeezed(syntax, "1 /*!*/ b") == "1/*!*/\nb"
}

test "wrapping opens no pattern" {
  syntax = Syntax {
    ..scripts,
    patterns: [PatternForm { ..slashes, opens_after_line_break: true }],
    line_width: 1,
  }

  expect squeezed(syntax, "a / / b / / c") == "a/\n/ b //c"
  expect squeezed(Syntax { ..syntax, line_breaks: LineBreaks { after: ["/"] } }, "a / / b /")
    == "a/ / b /"
}

test "a pattern that opens after a line break in a protected comment isn't split" {
  syntax = Syntax {
    operators: ["+", "/"],
    comments: [CommentForm { open: "/*", close: "*/", protected_by: ["!"] }],
    line_breaks: LineBreaks { after_words: true },
    patterns: [
      PatternForm { open: "/", close: "/", takes_flags: true, opens_after_line_break: true },
    ],
  }

  source = "a /*!\n*/ / b / c d"
  expect squeezed(Syntax { ..syntax, line_width: 11 }, source) == "a/*!\n*// b / c d"
  expect squeezed(Syntax { ..syntax, line_width: 10 }, source) == "a/*!\n*// b /\nc d"
}
