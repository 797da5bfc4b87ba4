// Wraps the long lines of a text, by turning some of its spaces into line feeds.
import ./position { line_ends }
import ./spec/lines { are_spaces, wrapped }

// Takes the spaces at these offsets from first to last. One becomes a line feed if its line would
// otherwise be too long on reaching the next of them, or its own end.
pub fn wrap(edit text: Text, spaces: [Int], width: Int) {
  proved require are_spaces(text.bytes, spaces)
  claim never panics
  claim text.bytes == wrapped((old text).bytes, spaces, width)

  var line_start = 0, done = 0
  for index, space in spaces {
    invariant are_spaces(text.bytes, spaces[index..])
    invariant 0 <= done <= (spaces.get(index) else text.size) <= text.size

    // The last space hasn't been looked at since it was decided, and may have started a new line.
    invariant line_start == lines.line_start(text.bytes, done)
    invariant wrapped(text.bytes, spaces[index..], width)
      == wrapped((old text).bytes, spaces, width)

    for at in done..space {
      invariant line_start == lines.line_start(text.bytes, at)

      if line_ends.has(text[at]) { line_start = at + 1 }
    }

    next = spaces.get(index + 1) else text.size
    reach = space + text.bytes[space..next].find_in_or_end(line_ends)
    if reach - line_start > width { text.replace_range(space, space + 1, "\n") }
    done = space
  }
}
