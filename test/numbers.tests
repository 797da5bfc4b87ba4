import squeeze { Fraction, NumberForm, Syntax, WordForm, digits, letters }
import ./helpers { kinds, refusal, squeezed, texts }

const decimal = NumberForm { group_separators: "_", fraction: :inner_point, exponent_marks: "eE" }

fn with_form(form: NumberForm) -> Syntax {
  Syntax { operators: [".", "..", "+", "-"], numbers: [form] }
}

fn point_tokens(fraction: Fraction) -> Text {
  texts(with_form(NumberForm { fraction }), "1.5 .5 1. .").join(" ")
}

expect point_tokens(:absent) == "1 . 5 . 5 1 . ."
expect point_tokens(:inner_point) == "1.5 . 5 1 . ."
expect point_tokens(:leading_point) == "1.5 .5 1 . ."
expect point_tokens(:trailing_point) == "1.5 . 5 1. ."
expect point_tokens(:any_point) == "1.5 .5 1. ."

test "a point is kept from making a fraction" {
  expect squeezed(with_form(decimal), "1 . 5") == "1 .5"
  expect squeezed(with_form(decimal), "1 .. 5") == "1..5"
  expect squeezed(with_form(decimal), "1 . abs") == "1.abs"

  any_point = with_form(NumberForm { fraction: :any_point })
  expect squeezed(any_point, "1 . 5") == "1 . 5"
  expect squeezed(any_point, "1 . abs + 1.5 . abs") == "1 .abs+1.5.abs"
}

test "a word stays apart from a number that would take it as a suffix" {
  expect texts(with_form(decimal), "10px 1.5e3f") == ["10px", "1.5e3f"]
  expect squeezed(with_form(decimal), "2 x") == "2 x"
  expect squeezed(with_form(NumberForm { takes_suffix: false }), "2 x + x 2") == "2x+x 2"
}

test "four tokens are kept from making an exponent" {
  syntax = with_form(NumberForm { ..decimal, takes_suffix: false })
  expect texts(syntax, "1e+5 1E5 1e+") == ["1e+5", "1E5", "1", "e", "+"]
  expect squeezed(syntax, "1 e + 5") == "1 e+5"
  expect squeezed(syntax, "1 e + x") == "1e+x"
}

test "an exponent has either sign or none, and only one" {
  syntax = with_form(NumberForm { ..decimal, takes_suffix: each(false, true) })
  number = each("1", "1.5") + each("e", "E") + each("", "+", "-") + each("9", "1_0")
  expect texts(syntax, number) == [number]

  sign = each("+", "-")
  expect squeezed(syntax, "1e {sign} 9") == "1e {sign}9"
  expect squeezed(syntax, "1e {sign} - 9") == "1e{sign}-9"
}

test "an exponent is decimal, whatever the number's digits are" {
  binary = NumberForm { digits: "01f", exponent_marks: "p", takes_suffix: false }
  expect texts(with_form(binary), "1fp-29f") == ["1fp-29", "f"]
}

test "a group separator stands alone between digits" {
  syntax = with_form(NumberForm { ..decimal, takes_suffix: false })
  expect texts(syntax, "1_000.0_1 1__0 1_ _1") == ["1_000.0_1", "1", "__0", "1", "_", "_1"]
  expect squeezed(syntax, "1 _0 + 1 _a") == "1 _0+1_a"
}

test "a group separator can't come before the first digit of any part" {
  syntax = with_form(NumberForm { ..decimal, prefix: "+", takes_suffix: false })
  expect texts(syntax, "+_1 +1._5 +1e_5") == ["+", "_1", "+1", ".", "_5", "+1", "e_5"]
}

test "a prefix isn't made by accident" {
  hex = NumberForm { prefix: "0x", digits: "{digits}abcdef", takes_suffix: false }
  syntax = Syntax { operators: ["+"], numbers: [NumberForm { takes_suffix: false }, hex] }
  expect squeezed(syntax, "0 xf + 0 xg + 0xe + 0x1 f + 0x1 g") == "0 xf+0xg+0xe+0x1 f+0x1g"
}

test "a sign can be part of a number" {
  syntax = Syntax { operators: ["-"], numbers: [decimal, NumberForm { ..decimal, prefix: "-" }] }
  expect squeezed(syntax, "a - 1 -2") == "a- 1-2"
}

test "a number beats a word only in a tie" {
  syntax = Syntax {
    words: WordForm { first: "{letters}{digits}" },
    numbers: [NumberForm { takes_suffix: false }],
  }

  expect kinds(syntax, "12 12a") == [:number, :word]
}

test "a number form needs digits, and its lists are ASCII" {
  expect refusal(with_form(NumberForm { digits: "" })) == `the list of digits "" is empty`
  expect refusal(with_form(NumberForm { digits: "٣" }))
    == `the list of digits "٣" has a character outside ASCII`
  expect refusal(with_form(NumberForm { prefix: "0 " }))
    == `the number prefix "0 " contains whitespace`
  expect refusal(with_form(NumberForm { group_separators: " " }))
    == `the list of group separators " " contains whitespace`
  expect refusal(with_form(NumberForm { exponent_marks: "⏨" }))
    == `the list of exponent marks "⏨" has a character outside ASCII`
}

test "a character has only one role in a number" {
  expect refusal(with_form(NumberForm { digits: "1e", exponent_marks: "e" }))
    == `the number character "e" is also declared as something else`
  expect refusal(with_form(NumberForm { group_separators: ".", fraction: :inner_point }))
    == `the number character "." is also declared as something else`
  expect texts(with_form(NumberForm { group_separators: "." }), "1.000.000") == ["1.000.000"]
}

test "a long prefix is seen across a gap" {
  syntax = Syntax { operators: ["#"], numbers: [NumberForm { prefix: "#octal" }] }
  expect squeezed(syntax, "# octal7 # octal") == "# octal7#octal"
}

test "a point and a digit are seen beyond a long prefix" {
  syntax = Syntax {
    operators: ["#", "."],
    numbers: [NumberForm { prefix: "#real", fraction: :leading_point }],
  }

  expect squeezed(syntax, "# real . #real.5") == "#real.#real.5"

  digit_words = Syntax { ..syntax, words: WordForm { first: "{letters}{digits}" } }
  expect squeezed(digit_words, "# real . 5") == "# real.5"
}
