// People will copy the demo's SQL, so it has to keep apart what a database would read as one.
import squeeze { Squeezer }

fn squeezed(query_text: Str) -> Text { Squeezer.new(sql).squeeze(query_text).text }

test "a column and its quoted alias don't become a blob" {
  expect squeezed("SELECT x 'ab' FROM t") == "SELECT x 'ab'FROM t"
}

test "a string that's continued on the next line still is" {
  expect squeezed("SELECT 'a'\n  'b'") == "SELECT'a'\n'b'"
}
