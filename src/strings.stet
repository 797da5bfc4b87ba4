// Strings, and anything else that's quoted, such as a character or an SQL name.
import ./errors { InvalidSyntax, check_characters, check_required, has_no_space }
import ./position { line_ends }
import ./spec/forms

// One way to write a string. A prefix such as the r in r"…" goes in `open`.
pub data StringForm {
  open: Text,
  close: Text,
  // A character that makes the next one part of the string, even if that's a line break.
  escape: Char? = none,
  // Whether `close` written twice stays inside the string, as in 'it''s'.
  doubles_close: Bool = false,
  is_multiline: Bool = false,
}

// What the search for a closer needs in order to move forward, and a space to break up a delimiter.
internal spec fn StringForm.is_valid(self) -> Bool {
  @close.size > 0 and has_no_space(@open.bytes) and has_no_space(@close.bytes)
}

internal fn StringForm.check(self) {
  claim if succeeds { @is_valid() }

  check_required("string opener", @open)
  check_required("string closer", @close)

  character = @escape else return
  escape = "{character}"
  check_characters("escape", escape)
  if @close.starts_with(escape) {
    fail InvalidSyntax { part: "escape", value: escape, problem: :starts_closer }
  }
}

// Returns the size of the string whose opener the text starts with, or none if it isn't closed.
internal fn StringForm.full_size(self, text: [u8]) -> Size? {
  proved require @is_valid()
  claim result == forms.string_end(self, text, @open.size)

  var at = @open.size
  while at < text.size {
    invariant forms.string_end(self, text, at) == forms.string_end(self, text, @open.size)

    prove forms.is_character(@escape, text, at)
      == (text.decode_char(at) is some((found, _)) and found == @escape)

    if text[at..].starts_with(@close) {
      at += @close.size
      if not (@doubles_close and text[at..].starts_with(@close)) { return at }
      at += @close.size
    } else if line_ends.has(text[at]) and not @is_multiline {
      return none
    } else if text.decode_char(at) is some((character, size)) and character == @escape {
      // One byte of a longer character is enough to skip, since no delimiter can match the rest.
      at += size
      at += if text[at..].starts_with("\r\n") { 2 } else { 1 }
    } else {
      at += 1
    }
  }

  none
}
