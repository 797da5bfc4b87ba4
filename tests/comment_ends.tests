// Where a line comment ends, and the texts that are refused because readers disagree about that.
import squeeze { Position }
import ./helpers { queries, scan_error }

test "a line comment that runs up to a lone CR is refused at its start" {
  source = "SELECT 1 " + each("-- old\r+ 1", "-- old\r", "--! old\r\r\n+ 1")
  expect scan_error(queries, source)?.position == Position { offset: 9, line: 1, column: 10 }
}

test "a line comment that holds one of Unicode's line endings is refused at its start" {
  source = "a = 1 ;\n-- note{each("\u{2028}", "\u{2029}", "\u{85}")}a = 2 ;"
  expect scan_error(queries, source)?.position == Position { offset: 8, line: 2, column: 1 }
}
