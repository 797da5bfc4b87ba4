// Wraps 200,000 short queries and prints them. It fails if squeezing takes ten seconds.
import squeeze { Squeezer, Syntax }

fn main() -> u8 {
  squeezer = Squeezer.new(Syntax { operators: [",", "=", ";"], line_width: 80 })
  source = "select a , b from t where a = c ;\n".repeat(200_000)

  start = Clock.monotonic()
  compact = squeezer.squeeze(source)
  elapsed = Clock.monotonic() - start

  Console.print(compact.text)
  Log.line("squeezing took {elapsed}")
  if elapsed < 10s { 0 } else { 1 }
}
