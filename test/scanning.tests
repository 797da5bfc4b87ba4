import squeeze {
  CommentForm, NumberForm, Position, ScanError, StringForm, Syntax, WordForm, letters,
}
import ./helpers { kinds, queries, refusal, scan_error, squeezed, texts }

test "the longest operator wins, whatever the order of the list" {
  syntax = Syntax { operators: ["<<", "<", "<<=", "="] }
  expect texts(syntax, "a<<=<<<b") == ["a", "<<=", "<<", "<", "b"]
}

test "an unfinished operator is read as shorter ones" {
  expect texts(Syntax { operators: [".", "..."] }, ".....") == ["...", ".", "."]
}

test "an operator beats a word only in a tie" {
  expect kinds(Syntax { operators: ["and"] }, "and android") == [:operator, :word]
}

test "by default, words are C identifiers and numbers are decimal" {
  syntax = Syntax { numbers: [NumberForm {}] }
  character = Char(u8(each(0..128)))
  match character {
    'a'..='z' | 'A'..='Z' | '_' =>
      expect kinds(syntax, "{character} x{character}") == [:word, :word]
    '0'..='9' => expect kinds(syntax, "{character} x{character}") == [:number, :word]
    ' ' | '\t' | '\n' | '\r' | '\u{c}' => expect texts(syntax, "x{character}y") == ["x", "y"]
    else =>
      expect scan_error(syntax, "{each("", "x", "1")}{character}1")?.problem == :unknown_character
  }
}

test "a word's first character has its own list" {
  syntax = Syntax { operators: ["-"], words: WordForm { first: "{letters}$", rest: "{letters}-′" } }
  expect texts(syntax, "-$a-b$c′") == ["-", "$a-b", "$c′"]
}

test "Unicode words take letters, marks and digits, but not symbols" {
  syntax = Syntax { operators: ["≤"], words: WordForm { allows_unicode: true } }
  expect texts(syntax, "größe≤数e\u{301}٣") == ["größe", "≤", "数e\u{301}٣"]
  expect texts(Syntax {}, "größe") fails ScanError { problem: :unknown_character, .. }
}

test "each kind of Unicode letter, mark and digit can start a word or continue one" {
  syntax = Syntax { words: WordForm { allows_unicode: true } }
  letter_samples: [Str] = ["É", "é", "ǅ", "ʰ", "क", "𠀀"]  // Upper, lower, title, modifier, other.
  marks: [Str] = ["\u{301}", "\u{93f}", "\u{20dd}"]        // Nonspacing, spacing and enclosing.
  numerals: [Str] = ["٣", "Ⅳ"]
  for character in letter_samples + marks + numerals {
    expect texts(syntax, "{character}a a{character}") == ["{character}a", "a{character}"]
    expect squeezed(syntax, "a  {character}") == "a {character}"
  }
}

test "a syllable keeps its vowel sign" {
  expect texts(Syntax { words: WordForm { allows_unicode: true } }, "कि") == ["कि"]
}

test "no other kind of character is part of a Unicode word" {
  syntax = Syntax { words: WordForm { allows_unicode: true } }
  character = each("²", "‿", "—", "«", "¿", "×", "€", "´", "🙂", "\u{85}", "\u{a0}", "\u{feff}")
  source = each("", "a") + character
  expect texts(syntax, source) fails ScanError { problem: :unknown_character, .. }
}

test "a listed word character lets in no other that shares some of its bytes" {
  syntax = Syntax { words: WordForm { first: "é′𠀀", rest: "é′𠀀" }, numbers: [NumberForm {}] }
  expect texts(syntax, "é′𠀀 ′é 𠀀 1é′𠀀") == ["é′𠀀", "′é", "𠀀", "1é′𠀀"]

  // Each differs from a listed character in just one byte.
  source = each("", "é", "1") + each("×", "©", "\u{2033}", "₲", "𠀁")
  expect texts(syntax, source) fails ScanError { problem: :unknown_character, .. }
}

test "whitespace has no tokens" { expect texts(Syntax {}, each("", " \t\r\n\u{c}")).is_empty() }

test "an undeclared character is refused, with its position" {
  position = Position { offset: 4, line: 2, column: 3 }
  error = scan_error(Syntax {}, "a\nb ?") else panic("the text was accepted")
  expect error == ScanError { problem: :unknown_character, position }
  expect "{error}" == "no declared token starts with the character at line 2, column 3"
}

test "a byte order mark is refused, unless it's declared as an operator" {
  source = "\u{feff} SELECT 1"
  position = Position { offset: 0, line: 1, column: 1 }
  expect scan_error(queries, source) == ScanError { problem: :unknown_character, position }

  marked = Syntax { ..queries, operators: queries.operators + ["\u{feff}"] }
  expect squeezed(marked, source) == "\u{feff}SELECT 1"
}

test "an operator can't be empty, and nothing declared can hold whitespace" {
  expect refusal(Syntax { operators: [""] }) == `the operator "" is empty`
  expect refusal(Syntax { operators: ["is not"] }) == `the operator "is not" contains whitespace`
  expect refusal(Syntax { words: each(WordForm { first: "a b" }, WordForm { rest: "a b" }) })
    == `the list of word characters "a b" contains whitespace`
}

test "no part of a syntax can hold any kind of whitespace" {
  space: Char = each(' ', '\t', '\n', '\r', '\u{c}')
  value = "#{space}"
  syntax = each(
    Syntax { operators: [value] },
    Syntax { words: WordForm { first: value } },
    Syntax { words: WordForm { rest: value } },
    Syntax { numbers: [NumberForm { prefix: value }] },
    Syntax { numbers: [NumberForm { digits: value }] },
    Syntax { numbers: [NumberForm { group_separators: value }] },
    Syntax { numbers: [NumberForm { exponent_marks: value }] },
    Syntax { strings: [StringForm { open: value, close: "'" }] },
    Syntax { strings: [StringForm { open: "'", close: value }] },
    Syntax { strings: [StringForm { open: "'", close: "'", escape: space }] },
    Syntax { comments: [CommentForm { open: value }] },
    Syntax { comments: [CommentForm { open: "/*", close: value }] },
  )

  expect refusal(syntax) is some(message) and message.ends_with("{space}\" contains whitespace")
}
