import squeeze { CommentForm, LineBreaks, NumberForm, Squeezer, StringForm, Syntax }
import ./helpers { kinds, refusal, squeezed }

fn with_breaks(line_breaks: LineBreaks) -> Syntax {
  Syntax {
    operators: ["+", "(", ")", ","],
    numbers: [NumberForm {}],
    strings: [StringForm { open: "'", close: "'" }],
    comments: [
      CommentForm { open: "//", protected_by: ["!"] },
      CommentForm { open: "/*", close: "*/", protected_by: ["!"] },
    ],
    line_breaks,
  }
}

const script = with_breaks(LineBreaks { after_words: true, after: [")"], not_after: ["if"] })

test "a line break survives only after the declared tokens" {
  expect squeezed(script, "\n a +\n f(\n b )\n if\n c \n") == "a+f(b)\nif c\n"
}

test "each kind of token has its own setting" {
  source = "a\n+\n1\n'b'\n,\n"
  expect squeezed(with_breaks(LineBreaks {}), source) == "a+1'b',"
  expect squeezed(with_breaks(LineBreaks { after_words: true }), source) == "a\n+1'b',"
  expect squeezed(with_breaks(LineBreaks { after_numbers: true }), source) == "a+1\n'b',"
  expect squeezed(with_breaks(LineBreaks { after_strings: true }), source) == "a+1'b'\n,"
  expect squeezed(with_breaks(LineBreaks { after_operators: true }), source) == "a+\n1'b',\n"
}

test "blank lines and every kind of line ending become one line feed" {
  gap = each("\n", "\r\n", "\r", " \n\n \r\n ", " // c\n // d\n")
  expect squeezed(script, "a{gap}b") == "a\nb"
}

test "a line break inside a removed comment counts" {
  expect squeezed(script, "a /* c\n d */ b /* e */ c") == "a\nb c"
}

test "a protected comment doesn't hide the token before it" {
  expect squeezed(script, "a /*! c */ \n b + /*! d */ \n e") == "a/*! c */\nb+/*! d */e"
}

test "the end of a protected line comment is a token only if it matters" {
  expect squeezed(script, "a //! c\n\n + //! d\n\n b") == "a//! c\n+//! d\nb"
  expect kinds(script, "a//! c\n+//! d\nb")
    == [:word, :line_comment, :line_break, :operator, :line_comment, :word]
}

test "a line break maps to the line ending that it stands for" {
  compact = Squeezer.new(script).squeeze("a // c\r\n\n b")
  expect compact.map.map(mapping => mapping.original) == [0, 6, 10]
}

test "a listed token has to be one" {
  value = each("", "]", "a b", "))", "\n", "//!", "'a")
  line_breaks = each(LineBreaks { after: [value] }, LineBreaks { not_after: [value] })
  expect refusal(with_breaks(line_breaks))
    == "the token before a line break \"{value}\" isn't a single word, number, string or operator"
}

test "a token can't be in both lists" {
  expect refusal(with_breaks(LineBreaks { after: [")"], not_after: [")"] }))
    == `the token before a line break ")" is also declared as something else`
}
