// A marker is refused if something longer than its comment's opener would be read in its place.
import squeeze { CommentForm, NumberForm, PatternForm, ScanError, StringForm, Syntax, WordForm }
import ./helpers { kinds, refusal, scripts, slashes, squeezed }

test "a marker can't be hidden by a longer comment opener" {
  marked = CommentForm { open: "#", protected_by: ["keep", "!a"] }
  longer = CommentForm { open: each("#!", "#!a"), protected_by: each([], [""]) }
  expect refusal(Syntax { comments: each([marked, longer], [longer, marked]) })
    == `the comment marker "!a" makes its comment start with a longer comment opener`
}

test "a script's marker can't be hidden by a new comment form" {
  comments = scripts.comments + [CommentForm { open: "/*!", close: each(none, "*/") }]
  expect refusal(Syntax { ..scripts, comments })
    == `the comment marker "!" makes its comment start with a longer comment opener`
}

test "a marker is accepted beside an opener that's shorter, or that it doesn't complete" {
  other = CommentForm { open: each("#", "##?", "##!ab", "!a") }
  syntax = Syntax { comments: [CommentForm { open: "##", protected_by: ["!a"] }, other] }
  expect squeezed(syntax, "x ##!a b") == "x##!a b"
}

const hashes = CommentForm { open: "#", protected_by: ["!"] }

fn hidden_by_token(marker: Str) -> Text {
  "the comment marker \"{marker}\" makes its comment start with a longer token or opener"
}

test "a marker can't be hidden by an operator, a word, a number, a string or a pattern" {
  expect refusal(Syntax { operators: ["#!", ","], comments: [hashes] }) == hidden_by_token("!")
  expect refusal(Syntax { comments: [CommentForm { open: "REM", protected_by: ["_KEEP"] }] })
    == hidden_by_token("_KEEP")

  for (marker, syntax) in [
    (`"`, Syntax { strings: [StringForm { open: `#"`, close: `"` }] }),
    ("1", Syntax { numbers: [NumberForm { prefix: "#" }] }),
    ("/", Syntax { patterns: [PatternForm { open: "#/", close: "/" }] }),
  ] {
    comments: List<CommentForm> = [CommentForm { ..hashes, protected_by: [marker] }]
    expect refusal(Syntax { ..syntax, comments }) == hidden_by_token(marker)
  }
}

test "a script's marker can't be hidden by a new pattern form" {
  patterns: List<PatternForm> = [slashes, PatternForm { open: "/*!", close: "#" }]
  expect refusal(Syntax { ..scripts, patterns }) == hidden_by_token("!")
}

test "a marker is accepted if only some further text would hide it" {
  source = "#! keep , this\na"
  expect squeezed(Syntax { operators: ["#!x", ","], comments: [hashes] }, source) == source

  remarks = Syntax { operators: [","], comments: [CommentForm { ..hashes, open: "REM" }] }
  expect squeezed(remarks, "REM! a , b\nc") == "REM! a , b\nc"
}

// Each of these syntaxes has one thing that may match at "#", with the given text after that.
fn rivals(tail: Str) -> List<Syntax> {
  start = "#{tail}"
  [
    Syntax { operators: [start] },
    Syntax { words: WordForm { first: "#", rest: tail } },
    Syntax { words: WordForm { first: "#", rest: "", allows_unicode: true } },
    Syntax { numbers: [NumberForm { prefix: start }] },
    Syntax { numbers: [NumberForm { prefix: "#", fraction: :leading_point }] },
    Syntax { numbers: [NumberForm { digits: "#", fraction: :inner_point }] },
    Syntax { strings: [StringForm { open: start, close: "'" }] },
    Syntax { patterns: [PatternForm { open: start, close: "'" }] },
    Syntax { comments: [CommentForm { open: start, close: "'" }] },
  ]
}

test "whatever else is declared, a marker is accepted just if it protects its comment" {
  open = each("#", "##")
  close: Text? = each(none, ")")
  marker = List.filled_by(each(0..=2), _ => each("#", ".", "1", "a", "é", " ")).join("")
  comment = "{open}{marker} b{close else ""}"
  for rival in rivals(each(".", "a", "é", "a1", "#a", "#a1")) {
    form = CommentForm { open, close, protected_by: ["!", marker] }
    marked = Syntax { ..rival, comments: rival.comments + [form] }
    if refusal(marked) is none {
      expect kinds(marked, comment) is [:line_comment | :block_comment]
    } else {
      // Even where all comments are protected, this isn't read as one.
      keeps_all = Syntax {
        ..rival,
        comments: rival.comments + [CommentForm { ..form, protected_by: [""] }],
      }

      expect refusal(keeps_all) is none
      expect (kinds(keeps_all, comment) catch ScanError(_) { [] })
        is not [:line_comment | :block_comment]
    }
  }
}
