// People will copy the demo's SQL, so it has to keep apart what a database would read as one.
import squeeze { Squeezer, letters }

fn squeezed(query_text: Str) -> Text { Squeezer.new(sql).squeeze(query_text).text }

test "a column and its quoted alias don't become a blob" {
  expect squeezed("SELECT x 'ab' FROM t") == "SELECT x 'ab'FROM t"
}

test "a string that's continued on the next line still is" {
  expect squeezed("SELECT 'a'\n  'b'") == "SELECT'a'\n'b'"
}

test "a name stays apart from a string just if standard SQL has it as a prefix" {
  name = Char(letters.bytes[each(0..letters.size)])
  gap = if name.lower_ascii() is 'b' | 'n' | 'x' { " " } else { "" }
  expect squeezed("{name}{each(" ", "\n", "/**/")}'1'") == "{name}{gap}'1'"
  expect squeezed("( {name}'1'' \n' )") == "({name}'1'' \n')"
}

test "any kind of string keeps a line break before its continuation" {
  first = each("", "B", "N", "X", "b", "n", "x") + "'1'"
  expect squeezed("{first}{each("\n", " \r\n ", " -- c\n")}'0'") == "{first}\n'0'"
}

// README.md lists this among the limits.
test "a comment doesn't nest, though in standard SQL it does" {
  expect squeezed("SELECT 1 /* a /* b */ -- c */ + 1") == "SELECT 1"
}
