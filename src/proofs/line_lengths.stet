// Deciding the spaces one at a time leaves no line too long that could be wrapped, and wraps none
// that would have fit.
import ../spec/forms { line_end }
import ../spec/lines { are_spaces, line_start, suits_width, wrapped }

pub proof fn every_space_suits_the_width(text: [u8], spaces: [Int], width: Int) {
  spec after = wrapped(text, spaces, width)

  require are_spaces(text, spaces)
  decreases spaces.size

  claim every space in spaces { suits_width(after, space, width) }

  space = spaces.first() else return
  next = spaces.get(1) else text.size
  reach = min(next, line_end(text, space))
  is_too_long = reach - line_start(text, space) > width
  decided = if is_too_long { text.with_item_at(space, '\n') } else { text }
  every_space_suits_the_width(decided, spaces[1..], width)

  prove every at in 0..next { after[at] == decided[at] }

  // Later decisions don't move the start of this space's line.
  prove line_start(after, space) == line_start(text, space)
  if line_end(after, space + 1) > reach {
    // The line goes on past the next space, which found that it fits.
    prove reach == next and spaces.size > 1
  }
}
