// Defines how much of a text each declared form matches. The real scanner is proved to agree, so
// keep these apart from its code: a slip in a shared helper would change both.
import unicode
import ../comments { CommentForm }
import ../numbers { NumberForm }
import ../patterns { PatternForm }
import ../strings { StringForm }
import ../words { WordForm }

pub const decimal_digits = "0123456789"

// The size of the word that the text starts with, or 0 if there isn't one.
pub spec fn word_size(form: WordForm, text: [u8]) -> Int {
  claim 0 <= result <= text.size

  first = word_character_size(form, form.first.bytes, text, 0)
  if first == 0 { 0 } else { word_end(form, text, first) }
}

pub spec fn word_end(form: WordForm, text: [u8], at: Int) -> Int {
  decreases max(text.size - at, 0)
  claim at <= result <= max(at, text.size)

  size = word_character_size(form, form.rest.bytes, text, at)
  if size == 0 { at } else { word_end(form, text, at + size) }
}

// The size of the character at an offset, if it's listed or Unicode allows it, and otherwise 0.
pub spec fn word_character_size(form: WordForm, listed: [u8], text: [u8], at: Int) -> Int {
  claim result == 0 or (0 <= at and 1 <= result <= 4 and at + result <= text.size)

  if not (0 <= at < text.size and utf8_whole(text, at)) { return 0 }
  size = utf8_width(text[at])
  character = text[at..at + size]
  belongs =
    listed.contains(character) or (form.allows_unicode and size > 1 and is_wordlike(character))
  if belongs { size } else { 0 }
}

spec fn is_wordlike(encoded: [u8]) -> Bool {
  encoded.size <= 4
    and encoded.decode_char(0) is some((character, _))
    and (unicode.is_letter(character)
      or unicode.category(character) is :nonspacing_mark | :spacing_mark | :enclosing_mark
      or unicode.category(character) is :decimal_number | :letter_number)
}

// The size of the number that the text starts with, or 0 if there isn't one.
pub spec fn number_size(form: NumberForm, words: WordForm, text: [u8]) -> Int {
  claim 0 <= result <= text.size

  if not appears_at(text, form.prefix.bytes, 0) or mantissa_end(form, text) == form.prefix.size {
    return 0
  }

  end = exponent_end(form, text, mantissa_end(form, text))
  if form.takes_suffix { word_end(words, text, end) } else { end }
}

// Where the digits and the point after the prefix end.
pub spec fn mantissa_end(form: NumberForm, text: [u8]) -> Int {
  claim form.prefix.size <= result <= max(form.prefix.size, text.size)

  point = digits_end(form, form.digits.bytes, text, form.prefix.size)
  if text.get(point) != '.' { return point }

  end = digits_end(form, form.digits.bytes, text, point + 1)
  takes_point = match (point > form.prefix.size, end > point + 1) {
    (true, true) => form.fraction is not :absent
    (false, true) => form.fraction is :leading_point | :any_point
    (true, false) => form.fraction is :trailing_point | :any_point
    (false, false) => false
  }

  if takes_point { end } else { point }
}

pub spec fn exponent_end(form: NumberForm, text: [u8], at: Int) -> Int {
  claim at <= result <= max(at, text.size)

  power = if text.get(at + 1) is some('+' | '-') { at + 2 } else { at + 1 }
  if is_listed(form.exponent_marks.bytes, text, at)
      and is_listed(decimal_digits.bytes, text, power) {
    digits_end(form, decimal_digits.bytes, text, power)
  } else {
    at
  }
}

// Where a run of digits ends, with single group separators between them.
pub spec fn digits_end(form: NumberForm, digits: [u8], text: [u8], at: Int) -> Int {
  decreases max(text.size - at, 0)
  claim if is_listed(digits, text, at) {
    at < result and is_listed(digits, text, result - 1)
  } else {
    result == at
  }

  if not is_listed(digits, text, at) { return at }
  if is_listed(digits, text, at + 1) { return digits_end(form, digits, text, at + 1) }

  has_next_group =
    is_listed(form.group_separators.bytes, text, at + 1) and is_listed(digits, text, at + 2)
  if has_next_group { digits_end(form, digits, text, at + 2) } else { at + 1 }
}

pub spec fn is_listed(listed: [u8], text: [u8], at: Int) -> Bool {
  0 <= at < text.size and listed.has(text[at])
}

// Where a string ends, given an offset inside it, or none if it isn't closed.
pub spec fn string_end(form: StringForm, text: [u8], at: Int) -> Int? {
  decreases max(text.size - at, 0)
  claim if result is some(end) { at < end <= text.size and at + form.close.size <= end }
  claim if result is some(end) { appears_at(text, form.close.bytes, end - form.close.size) }

  close = form.close.bytes
  if not 0 <= at < text.size or close.size == 0 { return none }

  if appears_at(text, close, at) {
    is_doubled = form.doubles_close and appears_at(text, close, at + close.size)
    if is_doubled { string_end(form, text, at + 2 * close.size) } else { at + close.size }
  } else if is_line_end(text[at]) and not form.is_multiline {
    none
  } else if is_character(form.escape, text, at) {
    escaped = at + utf8_width(text[at])
    is_pair = text.get(escaped) == '\r' and text.get(escaped + 1) == '\n'
    string_end(form, text, if is_pair { escaped + 2 } else { escaped + 1 })
  } else {
    string_end(form, text, at + 1)
  }
}

pub spec fn is_character(wanted: Char?, text: [u8], at: Int) -> Bool {
  0 <= at < text.size
    and utf8_whole(text, at)
    and wanted is some(character)
    and utf8_point(text, at) == Int(character)
}

// The size of the pattern whose opener the text starts with, or none if it isn't closed.
pub spec fn pattern_size(form: PatternForm, words: WordForm, text: [u8]) -> Int? {
  claim if result is some(size) { form.open.size < size <= text.size }

  end = try closer_end(form, text, form.open.size, false)
  if form.takes_flags { word_end(words, text, end) } else { end }
}

// Where a pattern's closer ends, given an offset inside the pattern.
pub spec fn closer_end(form: PatternForm, text: [u8], at: Int, is_in_class: Bool) -> Int? {
  decreases max(text.size - at, 0)
  claim if result is some(end) { at < end <= text.size and at + form.close.size <= end }
  claim if result is some(end) { appears_at(text, form.close.bytes, end - form.close.size) }

  if not is_on_line(text, at) or form.close.size == 0 { return none }

  if not is_in_class and appears_at(text, form.close.bytes, at) {
    at + form.close.size
  } else if is_character(form.escape, text, at) {
    escaped = at + utf8_width(text[at])
    if is_on_line(text, escaped) { closer_end(form, text, escaped + 1, is_in_class) } else { none }
  } else if is_character(bracket(form, is_in_class), text, at) {
    closer_end(form, text, at + utf8_width(text[at]), not is_in_class)
  } else {
    closer_end(form, text, at + 1, is_in_class)
  }
}

// The character that would end the class, or begin one.
pub spec fn bracket(form: PatternForm, is_in_class: Bool) -> Char? {
  (begin, end) = try form.class
  if is_in_class { end } else { begin }
}

spec fn is_on_line(text: [u8], at: Int) -> Bool {
  0 <= at < text.size and not is_line_end(text[at])
}

// The size of the comment whose opener the text starts with, or none if it isn't closed.
pub spec fn comment_size(form: CommentForm, text: [u8]) -> Int? {
  claim if result is some(size) {
    0 < form.open.size and form.open.size + (form.close?.size else 0) <= size <= text.size
  }

  if not 0 < form.open.size <= text.size { return none }
  if form.close is some(close) {
    block_end(form, close.bytes, text, form.open.size, 1)
  } else {
    line_end(text, form.open.size)
  }
}

// Where a block comment ends, given an offset inside it and how many closers are still owed.
pub spec fn block_end(form: CommentForm, close: [u8], text: [u8], at: Int, depth: Int) -> Int? {
  decreases max(text.size - at, 0)
  claim if result is some(end) {
    at + close.size <= end and appears_at(text, close, end - close.size)
  }

  if at >= text.size or form.open.size == 0 or close.size == 0 { return none }

  if appears_at(text, close, at) {
    if depth == 1 {
      at + close.size
    } else {
      block_end(form, close, text, at + close.size, depth - 1)
    }
  } else if form.nests and appears_at(text, form.open.bytes, at) {
    block_end(form, close, text, at + form.open.size, depth + 1)
  } else {
    block_end(form, close, text, at + 1, depth)
  }
}

// The text starts with a line comment of this size that runs up to a lone CR, or that holds one of
// Unicode's line endings after its opener.
pub spec fn has_unclear_end(form: CommentForm, text: [u8], size: Int) -> Bool {
  require 0 <= size <= text.size

  form.close is none
    and (is_lone_cr(text, size)
      or any at in form.open.size..size { is_unicode_line_end(text[..size], at) })
}

spec fn is_lone_cr(text: [u8], at: Int) -> Bool {
  text.get(at) == '\r' and text.get(at + 1) != '\n'
}

spec fn is_unicode_line_end(text: [u8], at: Int) -> Bool {
  appears_at(text, "\u{85}".bytes, at)
    or appears_at(text, "\u{2028}".bytes, at)
    or appears_at(text, "\u{2029}".bytes, at)
}

// Takes a whole comment.
pub spec fn is_protected(form: CommentForm, comment: [u8]) -> Bool {
  any marker in form.protected_by {
    appears_at(comment, marker.bytes, form.open.size)
      and form.open.size + marker.size + (form.close?.size else 0) <= comment.size
  }
}

// Where the next line ending starts, or the end of the text if there isn't one.
pub spec fn line_end(text: [u8], at: Int) -> Int {
  require 0 <= at <= text.size
  decreases text.size - at
  claim at <= result <= text.size and (result == text.size or is_line_end(text[result]))
  claim every i in at..result { not is_line_end(text[i]) }

  if at == text.size or is_line_end(text[at]) { at } else { line_end(text, at + 1) }
}

pub spec fn is_line_end(byte: u8) -> Bool { byte == '\n' or byte == '\r' }
