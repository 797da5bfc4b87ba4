// The result of squeezing: the compact text, and its map to the original.
part proofs/separators

import ./line_breaks { LineBreaks }
import ./proofs/line_lengths
import ./spec/between { break_matters_after }
import ./spec/lines { are_spaces, suits_width, wrapped }
import ./token { Token, are_from, separator_after }
import ./wrapping

// Where one token starts in each of the two texts, as byte offsets.
pub data Mapping { compact: Size, original: Size }

pub type Compact {
  pub readonly text: Text,
  // An entry for each token, in order.
  pub readonly map: List<Mapping>,
  // Where the last token ends in the original, or 0 if there are no tokens.
  pub readonly original_end: Int,
}
  claim @start_of(0) == 0
  claim every i in 0..@map.size {
    every j in i..=@map.size { @start_of(i) <= @start_of(j) }
  }

// Where a token starts in the compact text. One past the last token, that's the end of the text.
pub spec fn Compact.start_of(self, index: Int) -> Int { @map.get(index)?.compact else @text.size }

// How many bytes lie between a token and the next.
pub spec fn Compact.gap_after(self, tokens: [Token], index: Int) -> Int {
  @start_of(index + 1) - @start_of(index) - (tokens.get(index)?.text.size else 0)
}

// The byte that comes straight after a token.
pub spec fn Compact.byte_after(self, tokens: [Token], index: Int) -> u8? {
  @text.bytes.get(@start_of(index) + (tokens.get(index)?.text.size else 0))
}

// The text is just these tokens, each followed by at most one space or line feed, and the map says
// where each one is and was.
pub spec fn Compact.holds(self, tokens: [Token]) -> Bool {
  @map.size == tokens.size
    and @original_end == (tokens.last()?.end() else 0)
    and every i, token in tokens {
      @map[i].original == token.start
        and appears_at(@text.bytes, token.text.bytes, @map[i].compact)
        and (@gap_after(tokens, i) == 0
          or (@gap_after(tokens, i) == 1 and @byte_after(tokens, i) is some(' ' | '\n')))
    }
}

// A separator is a line feed just if it follows a line comment.
pub spec fn Compact.is_unwrapped(self, tokens: [Token]) -> Bool {
  every i, token in tokens {
    if @gap_after(tokens, i) > 0 {
      @byte_after(tokens, i) == if token.kind is :line_comment { '\n' } else { ' ' }
    }
  }
}

// A separator is a line feed after a line comment, and a space where a line break would matter. Any
// other is a space just if that leaves its line within the width.
pub spec fn Compact.is_wrapped(self, tokens: [Token], rules: LineBreaks, width: Int) -> Bool {
  every i, token in tokens {
    if @gap_after(tokens, i) > 0 {
      if token.kind is :line_comment {
        @byte_after(tokens, i) == '\n'
      } else if break_matters_after(tokens[..i + 1], rules) {
        @byte_after(tokens, i) == ' '
      } else {
        suits_width(@text.bytes, @start_of(i + 1) - 1, width)
      }
    }
  }
}

// Writes the tokens out, with a separator after those that are marked.
pub fn lay_out(tokens: [Token], is_separated: [Bool]) -> Compact {
  require is_separated.size == tokens.size
  claim result.holds(tokens) and result.is_unwrapped(tokens)
  claim every i, separated in is_separated {
    result.gap_after(tokens, i) == if separated { 1 } else { 0 }
  }

  var text = "", map = List<Mapping>()
  map.reserve(tokens.size)
  for index, token in tokens {
    map.push(Mapping { compact: text.size, original: token.start })
    text.add(token.text)
    if is_separated[index] { text.push(separator_after(token.kind)) }
  }

  Compact { text, map, original_end: tokens.last()?.end() else 0 }
}

// Wraps long lines at the spaces between tokens. No token moves, so the map stays as it is.
pub fn wrap(edit compact: Compact, tokens: [Token], rules: LineBreaks, width: Int) {
  spec before = old compact
  proved require rules.is_valid() and compact.holds(tokens) and compact.is_unwrapped(tokens)
  proved require every token in tokens { token.text.size > 0 and token.text[0] != ' ' }
  claim never panics
  claim compact.map == before.map and compact.text.size == before.text.size
  claim compact.holds(tokens) and compact.is_wrapped(tokens, rules, width)
  claim compact.text.bytes
    == wrapped(before.text.bytes, before.wrappable(tokens, rules, tokens.size), width)

  spaces = compact.find_wrappable(tokens, rules)
  wrapping.wrap(edit compact.text, spaces, width)

  proof line_lengths.every_space_suits_the_width(before.text.bytes, spaces, width)
  proof only_separators_change(before, compact, tokens, rules, width)
}

// Returns the offsets of the spaces that could be line feeds. That leaves out any where a line
// break would matter, since it would be a new token.
fn Compact.find_wrappable(self, tokens: [Token], rules: LineBreaks) -> List<Int> {
  proved require rules.is_valid() and @holds(tokens)
  proved require every token in tokens { token.text.size > 0 }
  claim never panics
  claim result == @wrappable(tokens, rules, tokens.size) and are_spaces(@text.bytes, result)

  var spaces = List<Int>(), break_matters = false
  for index, token in tokens {
    invariant break_matters == break_matters_after(tokens[..index], rules)
    invariant spaces.size <= index and every space in spaces { space <= @start_of(index) }

    break_matters = rules.matters_after(token.kind, token.text, break_matters)
    end = @map[index].compact + token.text.size
    if not break_matters and @text.get(end) == ' ' { spaces.push(end) }
  }

  spaces
}

// The same offsets, for the first `count` tokens.
pub spec fn Compact.wrappable(self, tokens: [Token], rules: LineBreaks, count: Int) -> List<Int> {
  require 0 <= count <= tokens.size
  decreases count

  if count == 0 { return [] }
  earlier = @wrappable(tokens, rules, count - 1)
  if @is_wrappable(tokens, rules, count - 1) {
    earlier + [@start_of(count - 1) + tokens[count - 1].text.size]
  } else {
    earlier
  }
}

pub spec fn Compact.is_wrappable(self, tokens: [Token], rules: LineBreaks, index: Int) -> Bool {
  require 0 <= index < tokens.size

  @byte_after(tokens, index) == ' ' and not break_matters_after(tokens[..index + 1], rules)
}

// Converts a byte offset in the compact text to one in the original, by a binary search. A
// separator leads to the start of the gap that it replaced, and the end of the text to the end of
// the last token. Returns none for an offset outside the text.
pub fn Compact.original_offset(self, offset: Int) -> Int? {
  claim never panics
  claim terminates
  claim (result is not none) == (0 <= offset <= @text.size)
  claim if offset == @text.size { result == @original_end }
  claim every i, mapping in @map {
    if mapping.compact <= offset < @start_of(i + 1) {
      result == mapping.original + offset - mapping.compact
    }
  }

  if not 0 <= offset <= @text.size { return none }
  if offset == @text.size { return @original_end }

  mapping = @map[@map.partition_point(entry => entry.compact <= offset) - 1]
  mapping.original + (offset - mapping.compact)
}

// A separator stands only between two tokens that didn't touch in the original.
pub spec fn Compact.opens_no_gap(self, tokens: [Token]) -> Bool {
  every i, token in tokens {
    if @gap_after(tokens, i) > 0 { i + 1 < tokens.size and token.end() < tokens[i + 1].start }
  }
}

// No token moves to a later offset, and nor does the end of the text.
pub proof fn nothing_moves_later(compact: Compact, tokens: [Token], source: [u8], index: Int) {
  require are_from(tokens, source), compact.holds(tokens), compact.opens_no_gap(tokens)
  require 0 <= index <= tokens.size
  claim compact.start_of(index) <= (tokens.get(index)?.start else source.size)

  if index > 0 { nothing_moves_later(compact, tokens, source, index - 1) }
}
