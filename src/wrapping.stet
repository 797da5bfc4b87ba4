// Wraps the long lines of a text, by turning some of its spaces into line feeds.
import ./position { line_ends }
import ./spec/lines { are_spaces, wrapped }

// Takes the spaces at these offsets from first to last. One becomes a line feed if its line would
// otherwise be too long on reaching the next of them, or its own end.
pub fn wrap(edit text: Text, spaces: [Int], width: Int) {
  proved require are_spaces(text.bytes, spaces)
  claim never panics
  claim text.bytes == wrapped((old text).bytes, spaces, width)

  // As JavaScript, each change to a Text would copy all of it.
  var bytes = replace(edit text, "").into_bytes()
  var line_start = 0, done = 0
  for index, space in spaces {
    invariant is_utf8(bytes) and are_spaces(bytes, spaces[index..])
    invariant 0 <= done <= (spaces.get(index) else bytes.size) <= bytes.size

    // The last space hasn't been looked at since it was decided, and may have started a new line.
    invariant line_start == lines.line_start(bytes, done)
    invariant wrapped(bytes, spaces[index..], width) == wrapped((old text).bytes, spaces, width)

    for at in done..space {
      invariant line_start == lines.line_start(bytes, at)

      if line_ends.has(bytes[at]) { line_start = at + 1 }
    }

    next = spaces.get(index + 1) else bytes.size
    reach = space + bytes[space..next].find_in_or_end(line_ends)
    if reach - line_start > width { bytes[space] = '\n' }
    done = space
  }

  text = bytes.into_text() else panic("only spaces changed, and to line feeds")
}
