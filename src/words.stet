// Words: names, keywords and anything else that's a run of declared characters.
import unicode
import ./errors { check_characters, has_no_space }
import ./spec/forms

pub const letters = "abcdefghijklmnopqrstuvwxyzABCDEFGHIJKLMNOPQRSTUVWXYZ"
pub const digits = "0123456789"

// A word is one character of `first`, and then any number from `rest`. Both list their characters
// one by one, so a dash doesn't make a range.
pub data WordForm {
  first: Text = "{letters}_",
  rest: Text = "{letters}{digits}_",
  // Whether every letter, mark and digit outside ASCII belongs to both lists.
  allows_unicode: Bool = false,
}

internal spec fn WordForm.is_valid(self) -> Bool {
  has_no_space(@first.bytes) and has_no_space(@rest.bytes)
}

internal fn WordForm.check(self) {
  claim succeeds == @is_valid()

  check_characters("list of word characters", @first)
  check_characters("list of word characters", @rest)
}

// Returns the size of the word that the text starts with, or 0 if there isn't one.
internal fn WordForm.match_size(self, text: [u8]) -> Size {
  claim result == forms.word_size(self, text)

  size = @character_size(text, 0, @first)
  if size == 0 { 0 } else { @skip_rest(text, size) }
}

// Returns where a run of characters that may continue a word ends.
internal fn WordForm.skip_rest(self, text: [u8], start: Size) -> Size {
  claim result == forms.word_end(self, text, start)

  var at = start
  loop {
    size = @character_size(text, at, @rest)
    if size == 0 { return at }
    at += size
  }
}

// Returns the size of the character at an offset if it belongs to the list, and otherwise 0.
fn WordForm.character_size(self, text: [u8], at: Size, listed: [u8]) -> Size {
  claim result == forms.word_character_size(self, listed, text, at)

  byte = text.get(at) else return 0
  if byte < 128 {
    return if listed.has(byte) { 1 } else { 0 }
  }

  (character, size) = text.decode_char(at) else return 0
  belongs = listed.contains(text[at..at + size]) or (@allows_unicode and is_wordlike(character))
  if belongs { size } else { 0 }
}

internal fn WordForm.may_start_with(self, byte: u8) -> Bool {
  @first.bytes.has(byte) or (@allows_unicode and byte >= 128)
}

fn is_wordlike(character: Char) -> Bool {
  unicode.is_letter(character)
    or unicode.category(character) is :nonspacing_mark | :spacing_mark | :enclosing_mark
      | :decimal_number | :letter_number
}
