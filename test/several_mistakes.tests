// Which error a syntax gets if it has more than one mistake.
import squeeze {
  CommentForm, InvalidSyntax, LineBreaks, NumberForm, PatternForm, Squeezer, StringForm, Syntax,
}

const hashes = CommentForm { open: "#", protected_by: ["!"] }
const undeclared = LineBreaks { after: ["?"] }

test "a marker that a token hides is reported after the width and the lists" {
  syntax = Syntax { operators: ["#!"], comments: [hashes] }
  expect Squeezer.new(Syntax { ..syntax, line_width: 0 }) fails InvalidSyntax {
    problem: :below_one,
    ..,
  }

  expect Squeezer.new(Syntax { ..syntax, line_breaks: undeclared }) fails InvalidSyntax {
    problem: :not_a_token,
    value: "?",
    ..,
  }
}

test "a marker that a comment's opener hides is reported before them" {
  syntax = Syntax {
    comments: [hashes, CommentForm { open: "#!" }],
    line_breaks: each(LineBreaks {}, undeclared),
    line_width: each(none, 0),
  }

  expect Squeezer.new(syntax) fails InvalidSyntax { problem: :hidden, value: "!", .. }
}

test "it's also reported before an earlier marker that a token hides" {
  percents = CommentForm { open: "%", protected_by: ["?"] }
  syntax = Syntax { operators: ["#!"], comments: [hashes, percents, CommentForm { open: "%?" }] }
  expect Squeezer.new(syntax) fails InvalidSyntax { problem: :hidden, value: "?", .. }
}

// In the order in which they're reported.
table Mistake              | value: Str {
  operator                 | "a b"
  words                    | "c d"
  number                   | "0 x"
  string                   | "' '"
  comment                  | "- -"
  pattern                  | "/ /"
  opener_declared_twice    | "@"
  entry_in_both_lists      | "if"
  marker_hidden_by_comment | "?"
  width                    | "0"
  entry_before_line_break  | "]"
  entry_before_pattern     | ")"
  marker_hidden_by_token   | "!"
}

fn add_mistake(edit syntax: Syntax, mistake: Mistake) {
  value = mistake.value
  match mistake {
    :operator => syntax.operators.push(value)
    :words => syntax.words.first = value
    :number => syntax.numbers.push(NumberForm { prefix: value })
    :string => syntax.strings.push(StringForm { open: value, close: "'" })
    :comment => syntax.comments.push(CommentForm { open: value })
    :pattern => syntax.patterns.push(PatternForm { open: value, close: "/" })
    :opener_declared_twice => syntax.comments += List.filled(2, CommentForm { open: value })
    :entry_in_both_lists => {
      syntax.line_breaks.after.push(value)
      syntax.line_breaks.not_after.push(value)
    }
    :marker_hidden_by_comment => {
      syntax.comments.push(CommentForm { open: "%", protected_by: [value] })
      syntax.comments.push(CommentForm { open: "%{value}" })
    }
    :width => syntax.line_width = 0
    :entry_before_line_break => syntax.line_breaks.after.push(value)
    :entry_before_pattern =>
      syntax.patterns.push(PatternForm { open: "/", close: "/", after: [value] })
    :marker_hidden_by_token => {
      syntax.comments.push(CommentForm { open: "#", protected_by: [value] })
      syntax.operators.push("#{value}")
    }
  }
}

test "of any two mistakes, the same one is reported whichever is declared first" {
  (one, other) = (each(Mistake.all), each(Mistake.all))
  var syntax = Syntax {}
  add_mistake(edit syntax, one)
  if other != one { add_mistake(edit syntax, other) }

  reported = Mistake.all[min(Int(one), Int(other))]
  expect Squeezer.new(syntax) fails InvalidSyntax { value, .. } and value == reported.value
}
