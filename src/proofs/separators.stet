// Wrapping touches no token, and no separator that has to stay as it is.
part of compact

proof fn only_separators_change(
  before: Compact,
  after: Compact,
  tokens: [Token],
  rules: LineBreaks,
  width: Int,
) {
  spec spaces = before.wrappable(tokens, rules, tokens.size)

  require before.holds(tokens), before.is_unwrapped(tokens)
  require every token in tokens { token.text.size > 0 and token.text[0] != ' ' }
  require after.map == before.map, after.original_end == before.original_end
  require after.text.bytes == wrapped(before.text.bytes, spaces, width)
  require every space in spaces { suits_width(after.text.bytes, space, width) }

  claim after.holds(tokens) and after.is_wrapped(tokens, rules, width)

  prove every i, token in tokens {
    appears_at(after.text.bytes, token.text.bytes, after.start_of(i))
      and if before.gap_after(tokens, i) > 0 {
        if before.is_wrappable(tokens, rules, i) {
          suits_width(after.text.bytes, after.start_of(i + 1) - 1, width)
        } else {
          after.byte_after(tokens, i) == before.byte_after(tokens, i)
        }
      }
  } by {
    wrappable_follows_its_token(before, tokens, rules, tokens.size, i)
  }
}

// From a token's start to the next one's, only the space after the token can be wrappable.
proof fn wrappable_follows_its_token(
  compact: Compact,
  tokens: [Token],
  rules: LineBreaks,
  count: Int,
  index: Int,
) {
  spec spaces = compact.wrappable(tokens, rules, count)
  spec end = compact.start_of(index) + tokens[index].text.size

  require compact.holds(tokens), 0 <= count <= tokens.size, 0 <= index < tokens.size
  require every token in tokens { token.text.size > 0 and token.text[0] != ' ' }
  decreases count

  claim if index < count and compact.is_wrappable(tokens, rules, index) { spaces.has(end) }
  claim every space in spaces {
    if compact.start_of(index) <= space < compact.start_of(index + 1) {
      space == end and compact.is_wrappable(tokens, rules, index)
    }
  }

  if count == 0 { return }
  wrappable_follows_its_token(compact, tokens, rules, count - 1, index)
}
