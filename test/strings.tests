import squeeze { Position, ScanError, StringForm, Syntax }
import ./helpers { refusal, scan_error, squeezed, texts }

const escaped = StringForm { open: `"`, close: `"`, escape: '\\' }
const doubled = StringForm { open: "'", close: "'", doubles_close: true, is_multiline: true }
const raw = StringForm { open: `r"`, close: `"` }
const triple = StringForm { open: `"""`, close: `"""`, is_multiline: true }
const syntax = Syntax { operators: ["+"], strings: [escaped, doubled, raw, triple] }

test "a string comes through whole" {
  string =
    each(`""`, `" a  é "`, `" \" "`, `" \\"`, `"\é "`, `r" \"`, "' it''s \r\n '", `""" " """`)
  expect texts(syntax, "a + {string} + b") == ["a", "+", string, "+", "b"]
  expect squeezed(syntax, "a + {string} + b") == "a+{string}+b"
}

test "an escape continues a string over any line ending" {
  string = "\"a\\{each("\n", "\r\n", "\r")}  b\""
  expect squeezed(syntax, " {string} ") == string
}

test "an escape and a delimiter may be outside ASCII" {
  french = Syntax { strings: [StringForm { open: "«", close: "»", escape: '¬' }] }
  expect squeezed(french, "a « b ¬» c » d") == "a« b ¬» c »d"
}

test "two strings stay apart if their quotes would read as a doubled one" {
  expect squeezed(syntax, "'a'  'a much longer string'") == "'a' 'a much longer string'"
  expect squeezed(syntax, `"a"  "b"`) == `"a""b"`
}

test "an operator is kept from doubling a closer" {
  brackets = StringForm { open: "[", close: "]", doubles_close: true }
  expect squeezed(Syntax { operators: ["]"], strings: [brackets] }, "[a] ] ]") == "[a] ]]"
}

test "a longer opener isn't made by accident" {
  expect squeezed(syntax, `"" "a"`) == `"" "a"`
  expect squeezed(syntax, `r "a" or "b"`) == `r "a"or"b"`
}

test "a string that isn't closed is refused at its start" {
  source = "a " + each(`"`, `"b`, `"b\`, `"b\"`, "\"b\nc\"", "\"b\rc\"", "'b''")
  position = Position { offset: 2, line: 1, column: 3 }
  expect scan_error(syntax, source) == ScanError { problem: :unclosed_string, position }
}

test "a string form that can't work is refused" {
  expect refusal(Syntax { strings: [StringForm { open: "", close: "'" }] })
    == `the string opener "" is empty`
  expect refusal(Syntax { strings: [StringForm { open: "'", close: "\n" }] })
    == "the string closer \"\n\" contains whitespace"
  expect refusal(Syntax { strings: [StringForm { ..doubled, escape: '\'' }] })
    == `the escape "'" also starts its string's closer, so use doubles_close instead`
}

test "an opener has only one meaning" {
  ambiguous =
    each(Syntax { operators: ["'"], strings: [doubled] }, Syntax { strings: [doubled, doubled] })
  expect refusal(ambiguous) == `the opener "'" is also declared as something else`
}

test "a long closer is seen across a gap" {
  form = StringForm { open: "<", close: "finish", doubles_close: true }
  expect squeezed(Syntax { strings: [form] }, "<finish finish <finish fin")
    == "<finish finish<finishfin"
}

test "a long opener is seen across a gap" {
  long = Syntax { operators: ["#"], strings: [StringForm { open: "#quoted", close: "'" }] }
  expect squeezed(long, "# quoted # quotes") == "# quoted#quotes"
}

test "a doubled closer is passed over whole" {
  brackets = StringForm { open: "[[", close: "]]", doubles_close: true }
  expect texts(Syntax { strings: [brackets] }, "[[a]]]]] b]] c") == ["[[a]]]]] b]]", "c"]
}
