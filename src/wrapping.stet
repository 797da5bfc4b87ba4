// Wraps the long lines of a compact text, by turning some of its spaces into line feeds.
part of compact

// Only spaces between tokens change. No token moves, so the map stays as it is.
pub fn wrap(edit compact: Compact, tokens: [Token], rules: LineBreaks, width: Int) {
  spec before = old compact
  proved require rules.is_valid() and compact.holds(tokens) and compact.is_unwrapped(tokens)
  proved require every token in tokens { token.text.size > 0 and token.text[0] != ' ' }
  claim never panics
  claim compact.map == before.map and compact.text.size == before.text.size
  claim compact.holds(tokens) and compact.is_wrapped(tokens, rules, width)
  claim compact.text.bytes
    == wrapped(before.text.bytes, before.wrappable(tokens, rules, tokens.size), width)

  spaces = compact.find_wrappable(tokens, rules)
  break_lines(edit compact.text, spaces, width)

  proof line_lengths.every_space_suits_the_width(before.text.bytes, spaces, width)
  proof only_separators_change(before, compact, tokens, rules, width)
}

// Returns the offsets of the spaces that could be line feeds. That leaves out any where a line
// break would matter, since it would be a new token.
fn Compact.find_wrappable(self, tokens: [Token], rules: LineBreaks) -> List<Int> {
  proved require rules.is_valid() and @holds(tokens)
  proved require every token in tokens { token.text.size > 0 }
  claim never panics
  claim result == @wrappable(tokens, rules, tokens.size) and are_spaces(@text.bytes, result)

  var spaces = List<Int>(), break_matters = false
  for index, token in tokens {
    invariant break_matters == break_matters_after(tokens[..index], rules)
    invariant spaces.size <= index and every space in spaces { space <= @start_of(index) }

    break_matters = rules.matters_after(token.kind, token.text, break_matters)
    end = @map[index].compact + token.text.size
    if not break_matters and @text.get(end) == ' ' { spaces.push(end) }
  }

  spaces
}

// Takes the spaces at these offsets from first to last. One becomes a line feed if its line would
// otherwise be too long on reaching the next of them, or its own end.
fn break_lines(edit text: Text, spaces: [Int], width: Int) {
  proved require are_spaces(text.bytes, spaces)
  claim never panics
  claim text.bytes == wrapped((old text).bytes, spaces, width)

  // As JavaScript, each change to a Text would copy all of it.
  var bytes = replace(edit text, "").into_bytes()
  var line_start = 0, done = 0
  for index, space in spaces {
    invariant is_utf8(bytes) and are_spaces(bytes, spaces[index..])
    invariant 0 <= done <= (spaces.get(index) else bytes.size) <= bytes.size

    // The last space hasn't been looked at since it was decided, and may have started a new line.
    invariant line_start == lines.line_start(bytes, done)
    invariant wrapped(bytes, spaces[index..], width) == wrapped((old text).bytes, spaces, width)

    for at in done..space {
      invariant line_start == lines.line_start(bytes, at)

      if line_ends.has(bytes[at]) { line_start = at + 1 }
    }

    next = spaces.get(index + 1) else bytes.size
    reach = space + bytes[space..next].find_in_or_end(line_ends)
    if reach - line_start > width { bytes[space] = '\n' }
    done = space
  }

  text = bytes.into_text() else panic("only spaces changed, and to line feeds")
}
