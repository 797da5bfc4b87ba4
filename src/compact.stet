// The result of squeezing: the compact text, and its map to the original.
part wrapping, spec/compact_layout, proofs/separators

import ./line_breaks { LineBreaks }
import ./position { line_ends }
import ./proofs/line_lengths
import ./spec/between { break_matters_after }
import ./spec/lines { are_spaces, suits_width, wrapped }
import ./token { Token, separator_after }

// Where one token starts in each of the two texts, as byte offsets.
pub data Mapping { compact: Size, original: Size }

pub type Compact {
  pub readonly text: Text,
  // An entry for each token, in order.
  pub readonly map: List<Mapping>,
  // Where the last token ends in the original, or 0 if there are no tokens.
  pub readonly original_end: Int,
}
  claim @start_of(0) == 0
  claim every i in 0..@map.size {
    every j in i..=@map.size { @start_of(i) <= @start_of(j) }
  }

// Converts a byte offset in the compact text to one in the original, by a binary search. A
// separator leads to the start of the gap that it replaced, and the end of the text to the end of
// the last token. Returns none for an offset outside the text.
pub fn Compact.original_offset(self, offset: Int) -> Int? {
  claim never panics
  claim terminates
  claim (result is not none) == (0 <= offset <= @text.size)
  claim if offset == @text.size { result == @original_end }
  claim every i, mapping in @map {
    if mapping.compact <= offset < @start_of(i + 1) {
      result == mapping.original + offset - mapping.compact
    }
  }

  if not 0 <= offset <= @text.size { return none }
  if offset == @text.size { return @original_end }

  mapping = @map[@map.partition_point(entry => entry.compact <= offset) - 1]
  mapping.original + (offset - mapping.compact)
}

// Writes the tokens out, with a separator after those that are marked.
pub fn lay_out(tokens: [Token], is_separated: [Bool]) -> Compact {
  require is_separated.size == tokens.size
  claim result.holds(tokens) and result.is_unwrapped(tokens)
  claim every i, separated in is_separated {
    result.gap_after(tokens, i) == if separated { 1 } else { 0 }
  }

  var text = "", map = List<Mapping>()
  map.reserve(tokens.size)
  for index, token in tokens {
    map.push(Mapping { compact: text.size, original: token.start })
    text.add(token.text)
    if is_separated[index] { text.push(separator_after(token.kind)) }
  }

  Compact { text, map, original_end: tokens.last()?.end() else 0 }
}
