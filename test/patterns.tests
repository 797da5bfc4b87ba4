// How a pattern is written, and what becomes of the gaps beside it.
import squeeze { LineBreaks, PatternForm, Position, ScanError, Squeezer, Syntax, Token, WordForm }
import ./helpers { kinds, scan_error, scripts, slashes, squeezed, texts, with_pattern }

test "a pattern is one token, with its delimiters and flags" {
  squeezer = Squeezer.new(scripts)
  source = "s . split( / , /g , 2 )"
  compact = squeezer.squeeze(source)
  expect compact.text == "s.split(/ , /g,2)"
  expect squeezer.scan(source)[4] == Token { kind: :pattern, text: "/ , /g", start: 11 }
  expect compact.original_offset(10) == 13
}

test "nothing opens inside a pattern" {
  expect squeezed(scripts, "/it's  ok/ . test( s )") == "/it's  ok/.test(s)"
  expect texts(scripts, "/a[/*] ? \u{2028} [//]/") == ["/a[/*] ? \u{2028} [//]/"]
}

test "a closer is ordinary in a class or after an escape, and classes don't nest" {
  source = `x = /[/ \]/] \/ [[] /i + 1`
  expect squeezed(scripts, source) == `x=/[/ \]/] \/ [[] /i+1`
  expect kinds(scripts, source) == [:word, :operator, :pattern, :operator, :number]
}

test "an escape covers one character, and a class may be empty" {
  pattern = each(`/\\/`, `/\[/`, `/\é/`, "/[]/", "/]/", `/[\\]/`)
  expect texts(scripts, "{pattern} / a") == [pattern, "/", "a"]
}

test "by default, a form has no escape, class or flags" {
  expect texts(with_pattern(PatternForm { open: "/", close: "/" }), `/[\/g`) == [`/[\/`, "g"]
}

test "delimiters may be long, and any part of a form may be outside ASCII" {
  form = PatternForm { open: "%«", close: "»%", escape: '¬', class: ('‹', '›') }
  expect texts(with_pattern(form), "%« » ¬»% ‹ ¬› »% › ¦ ‰ »% a")
    == ["%« » ¬»% ‹ ¬› »% › ¦ ‰ »%", "a"]
}

test "one character can both begin and end a class" {
  expect texts(with_pattern(PatternForm { ..slashes, class: ('|', '|') }), "/|/| /") == ["/|/| /"]
}

test "flags are the characters that continue a word" {
  syntax = Syntax {
    words: WordForm { first: "$", rest: "a1", allows_unicode: true },
    patterns: [PatternForm { open: "/", close: "/", takes_flags: true }],
  }

  expect texts(syntax, "/b/1éa$") == ["/b/1éa", "$"]
}

test "a gap beside a pattern stays open only if it has to" {
  expect squeezed(scripts, "x = a / /b c/") == "x=a/ /b c/"
  expect squeezed(scripts, "x = /a/ / 2") == "x=/a//2"
  expect squeezed(scripts, "x = /a/ * 2") == "x=/a/*2"
  expect squeezed(scripts, "x = /a/ in y") == "x=/a/ in y"
  expect squeezed(with_pattern(PatternForm { ..slashes, takes_flags: false }), "x = /a/ in y")
    == "x=/a/in y"
}

test "closing a gap never makes a pattern's opener" {
  form = PatternForm { ..slashes, open: "+++++*" }
  expect squeezed(with_pattern(form), "+ + + + + * a / b") == "+ ++++*a/b"
  expect squeezed(with_pattern(form), "} + + + + + * a") == "}+ ++++*a"
  expect squeezed(with_pattern(form), ") + + + + + * a / b") == ")+++++*a/b"
}

test "a pattern has to be closed on its line" {
  rest =
    each("/a\\\nb/", "/a[/ ;", "/a\nb/", "/a\rb/", "/a\\\r\nb/", "/[\n]/", "/a\\/", "/a\\", "/")
  position = Position { offset: 4, line: 1, column: 5 }
  expect scan_error(scripts, "x = {rest}") == ScanError { problem: :unclosed_pattern, position }
}

test "a refusal says what's wrong with the pattern" {
  expect scan_error(scripts, "/a").map(error => "{error}")
    == "nothing on its line closes the pattern at line 1, column 1"
  expect scan_error(scripts, "}/a/").map(error => "{error}")
    == "it's unclear whether a pattern opens at line 1, column 2"
}

test "a line break after a pattern matters just if one after a string does" {
  is_on = each(false, true)
  line_breaks = LineBreaks {
    after_words: not is_on,
    after_numbers: not is_on,
    after_operators: not is_on,
    after_strings: is_on,
  }

  expect squeezed(Syntax { ..scripts, line_breaks }, "/a/ \n;")
    == if is_on { "/a/\n;" } else { "/a/;" }
}

test "listing an operator says nothing about a pattern that's spelled the same" {
  bars = Syntax {
    operators: ["|", "||"],
    patterns: [PatternForm { open: "|", close: "|", after: ["||"] }],
  }

  expect kinds(bars, "|| | a") == [:pattern, :operator, :word]
  expect kinds(bars, "a || | b |") == [:word, :operator, :pattern]
  expect squeezed(Syntax { ..bars, line_breaks: LineBreaks { after: ["||"] } }, "||\na ||\nb")
    == "||a||\nb"

  line_breaks = LineBreaks { after_strings: true, not_after: ["||"] }
  expect squeezed(Syntax { ..bars, line_breaks }, "||\na") == "||\na"
}
