// Where a line comment ends, and the texts that are refused because readers disagree about that.
import squeeze { CommentForm, Position, ScanError, Squeezer, Syntax }
import ./helpers { queries, scan_error, squeezed }

fn expect_unclear_end(source: Str, position: Position) {
  expected = ScanError { problem: :unclear_comment_end, position }
  expect scan_error(queries, source) == expected
  expect Squeezer.new(queries).scan(source) fails expected
}

test "a line comment that runs up to a lone CR is refused at its start" {
  source = "SELECT 1 " + each("-- old\r+ 1", "-- old\r", "--! old\r\r\n+ 1")
  expect_unclear_end(source, Position { offset: 9, line: 1, column: 10 })
}

test "a line comment that holds one of Unicode's line endings is refused at its start" {
  source = "a = 1 ;\n-- note{each("\u{2028}", "\u{2029}", "\u{85}")}a = 2 ;"
  expect_unclear_end(source, Position { offset: 8, line: 2, column: 1 })
}

test "the refusal says that readers disagree" {
  error = scan_error(queries, "a -- b\r") else panic("the text was accepted")
  expect "{error}" == "readers disagree on where the comment ends at line 1, column 3"
}

test "the first problem in the text is the one that's reported" {
  position = Position { offset: 0, line: 1, column: 1 }
  expect scan_error(queries, "@ -- x\rb") == ScanError { problem: :unknown_character, position }
  expect_unclear_end("a -- x\r@", Position { offset: 2, line: 1, column: 3 })
}

test "a line comment ends at LF, at CR LF or at the end of the text" {
  expect squeezed(queries, "a -- x\r\n+ b --! y\r\n+ c -- z") == "a+b--! y\n+c"
  expect squeezed(queries, "a = 1 ;\n-- note\u{2026}a = 2 ;") == "a=1;"
  expect squeezed(queries, "a -- x\n\r+ '\u{2028}'") == "a+'\u{2028}'"
}

test "strings, block comments and gaps aren't refused for their line endings" {
  ending = each("\u{2028}", "\u{2029}", "\u{85}")
  expect squeezed(queries, "a\r+ '--\r{ending}' /* --\r{ending} */ + b") == "a+'--\r{ending}'+b"
  expect squeezed(queries, "a /* x */\r+ b") == "a+b"
  expect scan_error(queries, "a {ending} b")?.problem == :unknown_character
}

test "a line comment's opener may hold one of Unicode's line endings" {
  open = each("", "#") + each("\u{2028}", "\u{2029}", "\u{85}")
  syntax = Syntax { comments: [CommentForm { open, protected_by: ["!"] }] }
  expect squeezed(syntax, "a {open} é\nb {open}! é\nc") == "a b{open}! é\nc"
  expect scan_error(syntax, "a {open}{open}")?.problem == :unclear_comment_end
}

test "a marker may hold one of Unicode's line endings, but a text that uses it is refused" {
  syntax = Syntax { comments: [CommentForm { open: "#", protected_by: ["\u{2028}"] }] }
  expect squeezed(syntax, "a # x\nb") == "a b"

  position = Position { offset: 2, line: 1, column: 3 }
  expect scan_error(syntax, "a #\u{2028}x\nb")
    == ScanError { problem: :unclear_comment_end, position }
}

test "a line comment may hold any character at which no reader ends a line" {
  squeezer = Squeezer.new(queries)

  // Many of these differ from a line ending in just one byte, as Å, ₨ and … do.
  for point in 0..0x3100 {
    character = Char.of(u32(point)) else panic("the surrogates start later")
    for (before, after) in [("", "b"), ("b", ""), ("! é", "b")] {
      source = "a --{before}{character}{after}"
      if character is '\r' | '\u{85}' | '\u{2028}' | '\u{2029}' {
        expect squeezer.squeeze(source) fails ScanError { problem: :unclear_comment_end, .. }
      } else if character != '\n' {
        is_protected = source.starts_with("a --!")
        expect squeezer.squeeze(source).text == if is_protected { "a" + source[2..] } else { "a" }
      }
    }
  }
}
