// People copy the README's script language, so it's tried on other texts too. test/readme.sh checks
// that this is the README's declaration.
import squeeze { CommentForm, LineBreaks, NumberForm, PatternForm, Squeezer, StringForm, Syntax }

fn example() -> Squeezer {
  squeezer = Squeezer.new(Syntax {
    operators: ["=", "+", "++", "/", "*", ",", "(", ")", "\{", "}"],
    numbers: [NumberForm { fraction: :inner_point }],
    strings: [StringForm { open: "'", close: "'", escape: '\\' }],
    comments: [CommentForm { open: "/*", close: "*/", protected_by: ["!"] }],
    line_breaks: LineBreaks {
      after_words: true,
      after_numbers: true,
      after_strings: true,
      after: [")"],
    },
    patterns: [
      PatternForm {
        open: "/",
        close: "/",
        escape: '\\',
        class: ('[', ']'),
        takes_flags: true,
        after: ["return"],
        not_after: [")", "++"],
        unclear_after: ["}"],
      },
    ],
  })

  squeezer
}

test "a slash divides after ++" {
  expect example().squeeze("i++ / 2").text == "i++/2"
  expect example().squeeze("i++ / 2 + j / 3").text == "i++/2+j/3"
}

test "a slash divides after any operand, and opens a pattern wherever an operand is due" {
  operand = each("{each("", "++")}i{each("", "++")}", "1.5", "'s'", "/p/", "/p/g", "(i)", "f()")
  expect example().squeeze("{operand} / 2 + j / 3").text == "{operand}/2+j/3"

  before = each("", "x=", "x+", "x*", "f(", "f(x,", "\{", "return")
  expect example().squeeze("{before} / 2 + j /").text == "{before}/ 2 + j /"
}

// README.md lists this among the limits.
test "no line break matters after ++" { expect example().squeeze("i++\nj").text == "i++j" }
