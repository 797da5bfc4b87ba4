// The result of squeezing.
import ./token { Token }

pub type Compact { pub readonly text: Text }

// Writes the tokens out, with a separator after those that are marked.
pub fn lay_out(tokens: [Token], is_separated: [Bool]) -> Compact {
  require is_separated.size == tokens.size

  var text = ""
  for index, token in tokens {
    text.add(token.text)
    if is_separated[index] { text.push(' ') }
  }

  Compact { text }
}
