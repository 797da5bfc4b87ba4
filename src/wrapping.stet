// Wraps the long lines of a compact text, by turning spaces between its tokens into line feeds.
import ./compact { Compact }
import ./line_breaks { LineBreaks }
import ./position { line_ends }
import ./token { Token }

// Returns the offsets of the spaces that could be line feeds. That leaves out any where a line
// break would matter, since it would be a new token.
pub fn find_wrappable(compact: Compact, tokens: [Token], rules: LineBreaks) -> List<Size> {
  proved require rules.is_valid() and compact.holds(tokens)

  var spaces = List<Size>(), break_matters = false
  for index, token in tokens {
    break_matters = rules.matters_after(token, break_matters)
    end = compact.map[index].compact + token.text.size
    if not break_matters and compact.text.get(end) == ' ' { spaces.push(end) }
  }

  spaces
}

// Takes the spaces at these offsets from first to last. One becomes a line feed if its line would
// otherwise be too long on reaching the next of them, or its own end.
pub fn wrap(edit text: Text, spaces: [Size], width: Int) {
  var line_start = 0, done = 0
  for index, space in spaces {
    for at in done..space {
      if line_ends.has(text[at]) { line_start = at + 1 }
    }

    next = spaces.get(index + 1) else text.size
    reach = space + text.bytes[space..next].find_in_or_end(line_ends)
    if reach - line_start > width { text.replace_range(space, space + 1, "\n") }
    done = space
  }
}
