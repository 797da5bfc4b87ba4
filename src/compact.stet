// The result of squeezing: the compact text, and its map to the original.
import ./token { Token, separator_after }

// Where one token starts in each of the two texts, as byte offsets.
pub data Mapping { compact: Size, original: Size }

// The map has an entry for each token, in order.
pub type Compact { pub readonly text: Text, pub readonly map: List<Mapping> }

// Writes the tokens out, with a separator after those that are marked.
pub fn lay_out(tokens: [Token], is_separated: [Bool]) -> Compact {
  require is_separated.size == tokens.size

  var text = "", map = List<Mapping>()
  map.reserve(tokens.size)
  for index, token in tokens {
    map.push(Mapping { compact: text.size, original: token.start })
    text.add(token.text)
    if is_separated[index] { text.push(separator_after(token.kind)) }
  }

  Compact { text, map }
}

// Converts a byte offset in the compact text to one in the original, by a binary search. A
// separator leads to the start of the gap that it replaced, and the end of the text to the end of
// the last token. Returns none for an offset outside the text.
pub fn Compact.original_offset(self, offset: Int) -> Int? {
  if not 0 <= offset <= @text.size { return none }
  if @map.is_empty() { return 0 }

  mapping = @map[@map.partition_point(entry => entry.compact <= offset) - 1]
  mapping.original + (offset - mapping.compact)
}
