// Checks the rules in NOTES.md, with the model as the judge of what a text's tokens are.
import random
import squeeze {
  CommentForm, LineBreaks, NumberForm, PatternForm, ScanError, Squeezer, StringForm, Syntax, Token,
}
import ./model
import ./random_syntax { add_patterns, draw_source, draw_syntax, with_usable_markers }

fn expect_rules(syntax: Syntax, squeezer: Squeezer, source: Str) {
  tokens = model.scan(syntax, source) else {
    expect squeezer.squeeze(source) fails ScanError { .. }
    return
  }

  scanned = squeezer.scan(source)
  expect scanned.map(token => model.ModelToken { kind: token.kind, text: token.text }) == tokens

  // The tokens are the same. They include strings, patterns, protected comments and line breaks
  // that matter.
  compact = squeezer.squeeze(source)
  text = compact.text
  expect model.scan(syntax, text) == tokens

  // No whitespace can be removed.
  for at, byte in text.bytes {
    if byte.is_space() {
      expect model.scan(syntax, text[..at] + text[at + 1..]) != tokens
    }
  }

  expect squeezer.squeeze(text).text == text

  // Each byte of each token maps to the same byte of the same token.
  for index, token in squeezer.scan(text) {
    for within_token in 0..token.text.size {
      expect compact.original_offset(token.start + within_token)
        == scanned[index].start + within_token
    }
  }
}

// With a width, the other rules still hold, and all that changes is what the model wraps.
fn expect_rules_with_width(syntax: Syntax, width: Int, sources: [Text]) {
  narrow = Syntax { ..syntax, line_width: width }
  plain_squeezer = Squeezer.new(syntax)
  squeezer = Squeezer.new(narrow)
  for source in sources {
    expect_rules(narrow, squeezer, source)

    plain = plain_squeezer.squeeze(source) catch refusal {
      expect squeezer.squeeze(source) fails ScanError { problem, position }
        and ScanError { problem, position } == refusal
      continue
    }

    wrapped = squeezer.squeeze(source)
    expect wrapped.text == model.wrap(syntax, plain.text, width)
    expect wrapped.map == plain.map and wrapped.original_end == plain.original_end
  }
}

// The same code is read, and the same texts are refused, as if no comment were protected.
fn expect_markers_change_no_code(syntax: Syntax, sources: [Text]) {
  comments = syntax.comments.map(form => CommentForm { ..form, protected_by: [] })
  unmarked = Squeezer.new(Syntax { ..syntax, comments })
  marked = Squeezer.new(syntax)
  for source in sources {
    tokens = unmarked.scan(source) catch refusal {
      expect marked.scan(source) fails ScanError { problem, position }
        and ScanError { problem, position } == refusal
      continue
    }

    expect marked.scan(source).filter(is_code) == tokens.filter(is_code)
  }
}

fn is_code(token: Token) -> Bool {
  token.kind is not :line_comment | :block_comment | :line_break
}

// Returns every text that's made of `count` of the pieces.
fn all_texts(pieces: [Str], count: Int) -> List<Text> {
  var sources: List<Text> = [""]
  for _ in 0..count {
    sources = sources.flat_map(source => pieces.map(piece => source + piece))
  }

  sources
}

fn expect_rules_for_all(syntax: Syntax, pieces: [Str], count: Int) {
  squeezer = Squeezer.new(syntax)
  for source in all_texts(pieces, count) { expect_rules(syntax, squeezer, source) }
}

test "the rules hold for every short text of overlapping operators" {
  syntax = Syntax { operators: [".", "<", "...", "<.<", ".<..", "<<<<<"] }
  expect_rules_for_all(syntax, [".", ". ", "<", "< "], count: 6)
}

test "the rules hold for every short text of the parts of numbers" {
  form = NumberForm {
    fraction: each(:inner_point, :any_point),
    exponent_marks: "e",
    takes_suffix: each(false, true),
  }

  sign = each("+", "-")
  syntax = Syntax { operators: [".", sign], numbers: [form] }
  expect_rules_for_all(syntax, ["1", "1 ", ".", ". ", "e", "e ", sign, "{sign} "], count: 4)
}

test "the rules hold for every short text of quotes" {
  doubled = StringForm { open: "'", close: "'", escape: '\\', doubles_close: true }
  syntax = Syntax { strings: [doubled, StringForm { open: "r'", close: "'" }] }
  expect_rules_for_all(syntax, ["'", "''", "r", "\\", " "], count: 5)
}

test "the rules hold for every short text of comments and line breaks" {
  syntax = Syntax {
    operators: ["/", "*"],
    comments: [
      CommentForm { open: "//", protected_by: ["a"] },
      CommentForm { open: "/*", close: "*/", protected_by: ["a"] },
    ],
    line_breaks: LineBreaks { after_words: true },
  }

  expect_rules_for_all(syntax, ["/", "*", "*/", "a", " ", "\n"], count: 5)
}

test "the rules hold for every short text of line comments and the ways to end them" {
  syntax = Syntax {
    operators: ["\u{2028}"],
    comments: [
      CommentForm { open: "#", protected_by: ["a"] },
      CommentForm { open: "(", close: "(" },
    ],
    line_breaks: LineBreaks { after_words: true },
  }

  expect_rules_for_all(syntax, ["#", "(", "a", "\r", "\n", "\u{2028}"], count: 5)
}

test "the rules hold for every short text of a pattern's parts" {
  form = PatternForm { open: "/", close: "/", escape: '\\', class: ('[', ']'), takes_flags: true }
  syntax = Syntax { operators: ["/", "[", "]", "\\"], patterns: [form] }
  expect_rules_for_all(syntax, ["/", "[", "]", "\\", "a", " ", "\n"], count: 5)
}

test "the rules hold for every short text of slashes and what may come before them" {
  form = PatternForm {
    open: "/",
    close: "/",
    not_after: ["/"],
    unclear_after: ["}"],
    opens_after_line_break: each(false, true),
  }

  syntax = Syntax {
    operators: ["/", "/}", "}", "///"],
    comments: [
      CommentForm { open: "//", protected_by: ["a"] },
      CommentForm { open: "(", close: ")", protected_by: [""] },
    ],
    line_breaks: LineBreaks { after_words: true, after_strings: true },
    patterns: [form],
  }

  expect_rules_for_all(syntax, ["/", "}", "a", "()", " ", "\n"], count: 5)
}

test "the rules hold for every short text of slashes and comments that hold line breaks" {
  form = PatternForm { open: "/", close: "/", unclear_after: ["}"], opens_after_line_break: true }
  syntax = Syntax {
    operators: ["/", "}"],
    comments: [CommentForm { open: "/(", close: ")", protected_by: ["!"] }],
    line_breaks: LineBreaks { after_words: true, after_operators: each(false, true) },
    // This opener beats the comment's, so how a comment is read depends on those before it too.
    patterns: [form, PatternForm { ..form, open: "/(!)a" }],
  }

  pieces: [Str] = ["a", "}", "/ ", "/(!) ", "/(!\n) ", "\n"]
  expect_markers_change_no_code(syntax, all_texts(pieces, count: 5))
  expect_rules_for_all(syntax, pieces, count: 5)
}

test "the rules hold for every short text of spaces and line endings, at each narrow width" {
  syntax = Syntax {
    strings: [StringForm { open: "'", close: "'", is_multiline: true }],
    comments: [CommentForm { open: "#", protected_by: [""] }],
    line_breaks: LineBreaks { after: ["b"] },
  }

  sources = all_texts(["a ", "b ", "\n", "' \r'", "'\r\n'", "# \n"], count: 4)
  expect_rules_with_width(syntax, each(1..=7), sources)
}

test "the rules hold under made-up syntaxes" (seed: u64) {
  var rng = random.new(seed)
  plain = with_usable_markers(draw_syntax(edit rng))
  if model.syntax_problem(plain) is not none { return }  // declarations.tests checks the refusal.

  for syntax in [plain, with_usable_markers(add_patterns(edit rng, plain))] {
    squeezer = Squeezer.new(syntax)
    for _ in 0..20 {
      expect_rules(syntax, squeezer, draw_source(edit rng, syntax))
    }

    sources = List.filled_by(10, _ => draw_source(edit rng, syntax))
    expect_rules_with_width(syntax, rng.between(1, 12), sources)
    expect_markers_change_no_code(syntax, sources)
  }
}
