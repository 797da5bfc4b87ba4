// Texts on which rescanning or copying what's been squeezed so far would take quadratic time.
// test/other_builds.sh runs these as JavaScript and as Wasm too.
import random
import squeeze {
  CommentForm, LineBreaks, Locator, NumberForm, PatternForm, Position, Squeezer, StringForm, Syntax,
  WordForm,
}
import ./helpers { queries, scripts, slashes, squeezed, with_pattern }

const count = 100_000

const syntax = Syntax {
  operators: ["(", "/", "*"],
  comments: [CommentForm { open: "/*", close: "*/", nests: true }],
}

// Tries the text with no width, and then with one that wraps every space that can be wrapped.
fn expect_squeezed(declared: Syntax, source: Str, expected: Str) {
  expect squeezed(declared, source) == expected

  wrapped = squeezed(Syntax { ..declared, line_width: 1 }, source)
  expect wrapped.replace("\n", " ") == expected.replace("\n", " ")
}

test "a long text in which every gap closes" {
  expect_squeezed(syntax, "( ".repeat(count), "(".repeat(count))
}

test "a long text that keeps nearly opening a comment" {
  expect_squeezed(syntax, "/ * ".repeat(count), "/ *".repeat(count))
}

test "a deeply nested comment" {
  expect_squeezed(syntax, "a{"/* ".repeat(count)}{"*/ ".repeat(count)}b", "a b")
}

test "a long text of long tokens, which would be slow even to copy at each gap" {
  word = "a".repeat(50)
  expect_squeezed(syntax, "{word} ( ".repeat(count), "{word}(".repeat(count))
}

test "a long text of numbers, strings, line comments and line breaks" {
  script = Syntax {
    numbers: [NumberForm { fraction: :inner_point }],
    strings: [StringForm { open: "'", close: "'" }],
    comments: [CommentForm { open: "#", protected_by: ["!"] }],
    line_breaks: LineBreaks { after_strings: true },
  }

  expect_squeezed(script, "1.5 'a' #! b\r\n# c\r\n".repeat(count), "1.5'a'#! b\n".repeat(count))
}

test "a long text of line comments outside ASCII, and one long comment" {
  expect_squeezed(
    queries,
    "a --! é…\r\n".repeat(count) + "--" + "…".repeat(count),
    "a--! é…\n".repeat(count).trim_end(),
  )
}

test "a long text of patterns, and one long pattern" {
  long = "/{`[/ ]\/ `.repeat(count)}/{"g".repeat(count)}"
  expect_squeezed(scripts, "/ a / / ".repeat(count) + long, "/ a // ".repeat(count) + long)
}

test "a long text that keeps nearly opening a pattern that nothing would close" {
  hashes = with_pattern(PatternForm { open: "++", close: "#" })
  expect_squeezed(hashes, "+ ".repeat(count), "+ ".repeat(count).trim_end())
}

test "long rows of protected comments between a pattern and the token before it" {
  by_lines = Syntax {
    ..with_pattern(PatternForm { ..slashes, opens_after_line_break: true }),
    line_breaks: LineBreaks { after_words: true },
  }

  comment = each("/*!*/", "/*!\n*/")
  spaced = "{comment} ".repeat(count)
  closed = comment.repeat(count)
  expect_squeezed(by_lines, "a {spaced}\n{spaced}/ b /", "a{closed}\n{closed}/ b /")
}

test "a long text of words, operators and strings outside ASCII" {
  wide = Syntax {
    operators: ["≤"],
    words: WordForm { allows_unicode: true },
    strings: [StringForm { open: "«", close: "»" }],
  }

  expect_squeezed(wide, "é 𠀀 ≤ « ü » ".repeat(count), "é 𠀀≤« ü »".repeat(count))
}

test "a long text that's wrapped at every space, at some or at none" {
  source = "a b c d ".repeat(count)
  for (line_width, expected) in [(1, "a\nb\nc\nd\n"), (7, "a b c d\n"), (source.size, "a b c d ")] {
    expect squeezed(Syntax { ..syntax, line_width }, source) == expected.repeat(count).trim_end()
  }
}

test "a long text with a width, whose spaces all have to stay" {
  by_lines = Syntax { line_breaks: LineBreaks { after_words: true }, line_width: 1 }
  expect squeezed(by_lines, "a ".repeat(count)) == "a ".repeat(count).trim_end()
}

fn positions_of(source: Str, offsets: [Int]) -> List<Position?> {
  locator = Locator.new(source)
  offsets.map(offset => locator.position(offset))
}

fn positions_of_tokens(declared: Syntax, source: Str) -> List<Position?> {
  positions_of(source, Squeezer.new(declared).squeeze(source).map.map(mapping => mapping.original))
}

test "the position of every token in a long text" {
  source = "select a , b from t where a = c ;\n".repeat(200_000)
  positions = positions_of_tokens(Syntax { operators: [",", "=", ";"], line_width: 80 }, source)
  expect positions.size == 2_200_000 and not positions.has(none)
  expect positions[positions.size - 1]
    == Position { offset: source.size - 2, line: 200_000, column: 33 }
}

test "the position of every token in one long line" {
  source = "é , b ; ".repeat(200_000)
  wide = Syntax { operators: [",", "=", ";"], words: WordForm { allows_unicode: true } }
  positions = positions_of_tokens(wide, source)
  expect positions.size == 800_000 and not positions.has(none)
  expect positions[positions.size - 1]
    == Position { offset: source.size - 2, line: 1, column: 1_599_999 }
}

test "positions all over a long text, in any order, however long its lines are" {
  (piece, lines, columns) = each(("a", 0, 1), ("é𠀀", 0, 2), ("\r", 1, 0), ("é\r\n", 1, 0))
  var copies = List.filled_by(5 * count, number => number)
  match each(0..3) {
    0 => {}
    1 => copies.reverse()
    else => {
      var rng = random.new(1)
      rng.shuffle(edit copies)
    }
  }

  positions = positions_of(piece.repeat(copies.size), copies.map(before => before * piece.size))
  expect positions == copies.map(before => some(Position {
    offset: before * piece.size,
    line: 1 + before * lines,
    column: 1 + before * columns,
  }))
}
