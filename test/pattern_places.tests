// Where a pattern may open, and what wins there.
import squeeze {
  CommentForm, LineBreaks, PatternForm, Position, ScanError, Squeezer, StringForm, Syntax,
}
import ./helpers { kinds, scan_error, scripts, slashes, squeezed, texts, with_pattern }

fn patterns_in(syntax: Syntax, source: Str) -> List<Text> {
  tokens = Squeezer.new(syntax).scan(source)
  tokens.filter(token => token.kind == :pattern).map(token => copy token.text)
}

// Line breaks matter after words and strings, and after the listed operators.
fn by_lines(opens_after_line_break: Bool, after: List<Text> = []) -> Syntax {
  Syntax {
    ..with_pattern(PatternForm { ..slashes, opens_after_line_break }),
    line_breaks: LineBreaks { after_words: true, after_strings: true, after },
  }
}

test "a slash divides where no pattern may open" {
  source = "x = a / b / ( c ) / 2"
  expect squeezed(scripts, source) == "x=a/b/(c)/2"
  expect patterns_in(scripts, source).is_empty()
  expect patterns_in(scripts, "{each("a", "1", "'a'", "/a/", ")")} / b / c")
    .all(text => text == "/a/")
}

test "where a pattern may open, not even a longer operator competes" {
  source = "a /= 2 ; f( /= b/ )"
  expect squeezed(scripts, source) == "a/=2;f(/= b/)"
  expect patterns_in(scripts, source) == ["/= b/"]
}

test "the lists can name any kind of token, and only whole ones" {
  entry = each("a", "1", "'a b'", "/")
  source = "x {entry} / b / c"
  expect patterns_in(with_pattern(PatternForm { ..slashes, after: [entry] }), source) == ["/ b /"]
  expect patterns_in(with_pattern(PatternForm { ..slashes, not_after: [entry] }), source).is_empty()
  expect scan_error(
    with_pattern(PatternForm { ..slashes, unclear_after: [entry] }),
    source,
  )?.problem == :unclear_pattern
  expect patterns_in(scripts, "returns / b / c ; 'return' / b / c").is_empty()
}

test "comments are passed over" {
  expect squeezed(scripts, "return /* why */ / a /") == "return/ a /"
  expect squeezed(scripts, "return /*! why */ / a /") == "return/*! why *// a /"
  expect squeezed(scripts, "x = // note\n / a /") == "x=/ a /"
  expect squeezed(scripts, "/*! why */ / a /") == "/*! why *// a /"
  expect squeezed(scripts, "x /*! why */ /*! not */ / a / b") == "x/*! why *//*! not *//a/b"
}

test "a pattern that would win where it's unclear is refused" {
  position = Position { offset: 4, line: 1, column: 5 }
  expect scan_error(scripts, each("\{ } / a /", "\{ } /= 2"))
    == ScanError { problem: :unclear_pattern, position }
  expect scan_error(scripts, "} /*! c */\n/ a /")?.problem == :unclear_pattern
  expect squeezed(scripts, "\{ } // c\nb") == "\{}b"
}

test "an operator that's longer than a comment's opener is left out only where a pattern may open" {
  syntax = Syntax { ..scripts, operators: scripts.operators + ["///"] }
  expect texts(syntax, "= /// a") == ["="]
  before = each(")", "}")
  expect texts(syntax, "{before} /// a") == [before, "///", "a"]
}

test "an opener beats a word or a number of its own length, but not a longer match" {
  syntax = Syntax {
    ..scripts,
    strings: [StringForm { open: "m'", close: "'" }],
    patterns: [PatternForm { open: "m", close: ";" }, PatternForm { open: "0", close: ";" }],
  }

  expect kinds(syntax, each("m a;", "0 a;")) == [:pattern]
  expect kinds(syntax, "ma;00;m'a'") == [:word, :operator, :number, :operator, :string]
  expect squeezed(syntax, "a m ; b 0") == "a m;b 0"
}

test "of several forms, the longest opener wins among those that play a part" {
  long = PatternForm {
    open: "/+",
    close: ";",
    after: [")", "}"],
    not_after: ["="],
    unclear_after: [","],
  }

  syntax = Syntax { ..scripts, patterns: each([slashes, long], [long, slashes]) }
  expect patterns_in(syntax, "{each("", ")", "}")} /+ a / b ;") == ["/+ a / b ;"]
  expect patterns_in(syntax, "= /+ a / b ;") == ["/+ a /"]
  expect scan_error(syntax, ", /+ a / b ;")?.problem == :unclear_pattern
  expect patterns_in(syntax, ", / + a / b ;") == ["/ + a /"]
}

test "by default, line breaks are passed over" {
  expect not slashes.opens_after_line_break
  expect squeezed(by_lines(false), "x = /a/\ny") == "x=/a/\ny"
  expect squeezed(by_lines(false), "a\n/ b /\nc") == "a\n/b/c"
  expect squeezed(by_lines(false), "return\n/ b /") == "return\n/ b /"
}

test "a form can be set to open after a line break that matters" {
  expect squeezed(by_lines(true), "a\n/ b /\nc") == "a\n/ b /\nc"
  expect squeezed(by_lines(true), "1\n/ b /\nc") == "1/b/c"
  expect squeezed(by_lines(true), "a\nb / c / d") == "a\nb/c/d"
}

test "that setting passes over comments, and overrides the lists" {
  before = each("a", ")", "}", "/a/")
  gap = each("\r\n", " /* \n */ ", " // c\n", "\n /*! c */ ", " /*! c */\n")
  expect patterns_in(by_lines(true, [")", "}"]), "{before}{gap}/ b /").last() == "/ b /"
}

test "a line break inside a protected comment lets a pattern open, but isn't a token" {
  source = "a /*!\n*/ / b + c /\nd"
  expect squeezed(by_lines(true), source) == "a/*!\n*// b + c /\nd"
  expect kinds(by_lines(true), source) == [:word, :block_comment, :pattern, :line_break, :word]
  expect squeezed(by_lines(true), "a /*!\r*/ /*! x */ / b + c /") == "a/*!\r*//*! x *// b + c /"

  position = Position { offset: 9, line: 2, column: 4 }
  expect scan_error(by_lines(true), "a /*!\n*/ / b")
    == ScanError { problem: :unclosed_pattern, position }
}

test "a protected comment opens no pattern unless a line break in it would matter and open one" {
  expect squeezed(by_lines(true), "a /*! x */ / b + c / d") == "a/*! x *//b+c/d"
  expect squeezed(by_lines(true), "a ) /*!\n*/ / b + c / d") == "a)/*!\n*//b+c/d"
  expect squeezed(by_lines(true), "a /*!\n*/ b / c / d") == "a/*!\n*/b/c/d"
  expect squeezed(by_lines(false), "a /*!\n*/ / b / c") == "a/*!\n*//b/c"
}

test "after a protected comment that holds a line break, the next one still matters" {
  expect squeezed(by_lines(true), "a /*!\n*/ b") == "a/*!\n*/b"
  expect squeezed(by_lines(true), "a /*!\n*/\nb") == "a/*!\n*/\nb"
}
