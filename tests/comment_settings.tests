// A comment's setting either takes effect or is refused.
import squeeze { CommentForm, Syntax }
import ./helpers { queries, refusal }

const line = CommentForm { open: "--" }
const block = CommentForm { open: "/*", close: "*/" }

fn with_comment(form: CommentForm) -> Syntax { Syntax { ..queries, comments: [form] } }

test "a marker can't contain its comment's closer" {
  form = CommentForm { ..block, nests: each(false, true), protected_by: ["PURE*/"] }
  expect refusal(with_comment(form)) is not none
}

test "a line comment's marker can't contain a line break" {
  marker = each("keep\n", "keep\r")
  expect refusal(with_comment(CommentForm { ..line, protected_by: [marker] })) is not none
}
