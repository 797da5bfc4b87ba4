// A built program wraps 200,000 short queries rightly, and in less than ten seconds. It isn't a
// test because a test's clock is simulated. test/other_builds.sh runs it as JavaScript too.
import squeeze { Squeezer, Syntax }

const count = 200_000
const width = 80

// Puts as many of the parts between spaces on each line as will fit.
fn filled_lines(text: Str) -> Text {
  var lines = List<Text>()
  for part in text.split(' ') {
    if edit lines.last() is some(line) and line.size + 1 + part.size <= width {
      line += " {part}"
    } else {
      lines.push(part)
    }
  }

  lines.join("\n")
}

fn main() -> u8 {
  squeezer = Squeezer.new(Syntax { operators: [",", "=", ";"], line_width: width })
  source = "select a , b from t where a = c ;\n".repeat(count)

  start = Clock.monotonic()
  compact = squeezer.squeeze(source)
  elapsed = Clock.monotonic() - start

  is_right = compact.text == filled_lines("select a,b from t where a=c;".repeat(count))
  Log.line("squeezing took {elapsed}, and its text is {if is_right { "right" } else { "wrong" }}")
  if is_right and elapsed < 10s { 0 } else { 1 }
}
