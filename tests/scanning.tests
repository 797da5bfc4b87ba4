import squeeze { Position, ScanError, Syntax, WordForm, letters }
import ./helpers { kinds, refusal, texts }

test "the longest operator wins, whatever the order of the list" {
  syntax = Syntax { operators: ["<<", "<", "<<=", "="] }
  expect texts(syntax, "a<<=<<<b") == ["a", "<<=", "<<", "<", "b"]
}

test "an unfinished operator is read as shorter ones" {
  expect texts(Syntax { operators: [".", "..."] }, ".....") == ["...", ".", "."]
}

test "an operator beats a word only in a tie" {
  expect kinds(Syntax { operators: ["and"] }, "and android") == [:operator, :word]
}

test "a word's first character has its own list" {
  syntax = Syntax { operators: ["-"], words: WordForm { first: "{letters}$", rest: "{letters}-′" } }
  expect texts(syntax, "-$a-b$c′") == ["-", "$a-b", "$c′"]
}

test "Unicode words take letters, marks and digits, but not symbols" {
  syntax = Syntax { operators: ["≤"], words: WordForm { allows_unicode: true } }
  expect texts(syntax, "größe≤数e\u{301}٣") == ["größe", "≤", "数e\u{301}٣"]
  expect texts(Syntax {}, "größe") fails ScanError { problem: :unknown_character, .. }
}

test "whitespace has no tokens" { expect texts(Syntax {}, each("", " \t\r\n\u{c}")).is_empty() }

test "an undeclared character is refused, with its position" {
  position = Position { offset: 4, line: 2, column: 3 }
  expected = ScanError { problem: :unknown_character, position }
  _ = texts(Syntax {}, "a\nb ?") catch ScanError(error) {
    expect error == expected
    expect "{error}" == "no declared token starts with the character at line 2, column 3"
    return
  }

  panic("the text was accepted")
}

test "an operator can't be empty, and nothing declared can hold whitespace" {
  expect refusal(Syntax { operators: [""] }) == `the operator "" is empty`
  expect refusal(Syntax { operators: ["is not"] }) == `the operator "is not" contains whitespace`
  expect refusal(Syntax { words: each(WordForm { first: "a b" }, WordForm { rest: "a b" }) })
    == `the list of word characters "a b" contains whitespace`
}
