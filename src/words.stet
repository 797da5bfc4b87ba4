// Words: names, keywords and anything else that's a run of declared characters.
import unicode
import ./errors { check_characters }

pub const letters = "abcdefghijklmnopqrstuvwxyzABCDEFGHIJKLMNOPQRSTUVWXYZ"
pub const digits = "0123456789"

// A word is one character of `first`, and then any number from `rest`. Both list their characters
// one by one, so a dash doesn't make a range.
pub data WordForm {
  first: Text = "{letters}_",
  rest: Text = "{letters}{digits}_",
  // Whether every letter, mark and digit outside ASCII belongs to both lists.
  allows_unicode: Bool = false,
}

internal fn WordForm.check(self) {
  check_characters("list of word characters", @first)
  check_characters("list of word characters", @rest)
}

// Returns the size of the word that the text starts with, or 0 if there isn't one.
internal fn WordForm.match_size(self, text: [u8]) -> Size {
  var size = 0
  while text.decode_char(size) is some((character, width)) {
    listed = if size == 0 { @first.bytes } else { @rest.bytes }
    belongs = if width == 1 {
      listed.has(text[size])
    } else {
      listed.contains(text[size..size + width]) or (@allows_unicode and is_wordlike(character))
    }

    if not belongs { break }
    size += width
  }

  size
}

internal fn WordForm.may_start_with(self, byte: u8) -> Bool {
  @first.bytes.has(byte) or (@allows_unicode and byte >= 128)
}

fn is_wordlike(character: Char) -> Bool {
  unicode.is_letter(character)
    or unicode.category(character) is :nonspacing_mark | :spacing_mark | :enclosing_mark
      | :decimal_number | :letter_number
}
