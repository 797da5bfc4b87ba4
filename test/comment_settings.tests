// A comment's setting either takes effect or is refused.
import squeeze { CommentForm, NumberForm, PatternForm, ScanError, StringForm, Syntax, WordForm }
import ./helpers { kinds, queries, refusal, squeezed, texts }

const line = CommentForm { open: "--" }
const block = CommentForm { open: "/*", close: "*/" }

fn with_comment(form: CommentForm) -> Syntax { Syntax { ..queries, comments: [form] } }

test "a marker can't contain its comment's closer" {
  form = CommentForm { ..block, nests: each(false, true), protected_by: ["PURE*/"] }
  expect refusal(with_comment(form)) == `the comment marker "PURE*/" contains its comment's closer`
}

test "a marker can't contain the closer even as part of a nested comment" {
  form = CommentForm { ..block, nests: true, protected_by: ["/* a */"] }
  expect refusal(with_comment(form)) == `the comment marker "/* a */" contains its comment's closer`
}

test "a marker may contain a part of its closer, or another form's closer" {
  syntax = Syntax {
    ..queries,
    comments: [
      CommentForm { ..line, protected_by: ["*/"] },
      CommentForm { ..block, nests: each(false, true), protected_by: ["PURE*"] },
    ],
  }

  expect squeezed(syntax, "a = /*PURE**/ f ( )") == "a=/*PURE**/f()"
  expect squeezed(syntax, "a --*/") == "a--*/"
}

test "a line comment's marker can't contain a line break" {
  marker = each("keep\n", "keep\r")
  expect refusal(with_comment(CommentForm { ..line, protected_by: [marker] }))
    == "the comment marker \"{marker}\" contains a line break, which would end its comment"
}

test "a marker is accepted just if it protects the comment that starts with it" {
  close: Text? = each(none, "*", "*/", "**")
  marker = List.filled_by(each(0..=3), _ => each("a", "*", "/", " ", "\n", "\r")).join("")
  form = CommentForm { open: "#", close, protected_by: ["!", marker] }
  comment = "#{marker} b{close else ""}"
  if refusal(with_comment(form)) is none {
    expect squeezed(with_comment(form), " {comment}") == comment
  } else {
    // Even where all comments are protected, this isn't read as one.
    keeps_all = with_comment(CommentForm { ..form, protected_by: [""] })
    expect (texts(keeps_all, comment) catch ScanError(_) { [] }) != [comment]
  }
}

test "a comment can't nest without a closer" {
  form = CommentForm { open: "(*", nests: true }
  expect refusal(Syntax { ..queries, comments: queries.comments + [form] })
    == `the comment opener "(*" has no closer, so the comment can't nest`

  closed = Syntax { ..queries, comments: queries.comments + [CommentForm { ..form, close: "*)" }] }
  expect squeezed(closed, "a (* note *) + b") == "a+b"
}
