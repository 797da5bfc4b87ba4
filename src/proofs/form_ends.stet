// How far each form looks past the end of its match. In each lemma, the texts `a` and `b` start
// with the same `shared` bytes, and a match that ends within those in `a` ends at the same place in
// `b`.
import ../comments { CommentForm }
import ../errors { has_no_space }
import ../numbers { NumberForm }
import ../patterns { PatternForm }
import ../spec/forms {
  closer_end, bracket, pattern_size, block_end, decimal_digits, digits_end, exponent_end,
  is_character, is_listed, mantissa_end, number_size, string_end, word_character_size, word_end,
  word_size,
}
import ../strings { StringForm }
import ../words { WordForm }

// The texts start with the same `shared` bytes. Either those reach `reach` bytes past `end`, or
// they reach `end` and then `b` has whitespace or nothing.
pub spec fn agree(a: [u8], b: [u8], shared: Int, end: Int, reach: Int) -> Bool {
  0 <= end <= shared <= min(a.size, b.size)
    and (every i in 0..shared { a[i] == b[i] })
    and (end + reach <= shared or shared == b.size or b[shared].is_space())
}

pub proof fn same_literal(literal: [u8], a: [u8], b: [u8], shared: Int, at: Int) {
  require has_no_space(literal), agree(a, b, shared, at, literal.size)
  claim appears_at(b, literal, at) == (appears_at(a, literal, at) and at + literal.size <= shared)
}

pub proof fn same_word(form: WordForm, a: [u8], b: [u8], shared: Int) {
  require form.is_valid(), agree(a, b, shared, word_size(form, a), 4)
  claim word_size(form, b) == word_size(form, a)

  first = word_character_size(form, form.first.bytes, a, 0)
  if first > 0 { same_word_end(form, a, b, shared, first) }
}

proof fn same_word_end(form: WordForm, a: [u8], b: [u8], shared: Int, at: Int) {
  require form.is_valid(), at >= 0, agree(a, b, shared, word_end(form, a, at), 4)
  decreases shared - at
  claim word_end(form, b, at) == word_end(form, a, at)

  size = word_character_size(form, form.rest.bytes, a, at)
  if size > 0 { same_word_end(form, a, b, shared, at + size) }
}

pub proof fn same_number(form: NumberForm, words: WordForm, a: [u8], b: [u8], shared: Int) {
  require form.is_valid(), words.is_valid()
  require agree(a, b, shared, number_size(form, words, a), form.prefix.size + 4)
  claim number_size(form, words, b) == number_size(form, words, a)

  if not appears_at(b, form.prefix.bytes, 0) { return }

  same_mantissa(form, a, b, shared)
  if mantissa_end(form, a) == form.prefix.size { return }

  same_exponent(form, a, b, shared, mantissa_end(form, a))
  if form.takes_suffix {
    same_word_end(words, a, b, shared, exponent_end(form, a, mantissa_end(form, a)))
  }
}

proof fn same_mantissa(form: NumberForm, a: [u8], b: [u8], shared: Int) {
  require form.is_valid(), agree(a, b, shared, mantissa_end(form, a), 4)
  claim mantissa_end(form, b) == mantissa_end(form, a)

  digits = form.digits.bytes
  point = digits_end(form, digits, a, form.prefix.size)
  same_digits(form, digits, a, b, shared, form.prefix.size)
  if mantissa_end(form, a) > point { same_digits(form, digits, a, b, shared, point + 1) }
}

proof fn same_exponent(form: NumberForm, a: [u8], b: [u8], shared: Int, at: Int) {
  require form.is_valid(), at >= 0, agree(a, b, shared, exponent_end(form, a, at), 4)
  claim exponent_end(form, b, at) == exponent_end(form, a, at)

  if not is_listed(form.exponent_marks.bytes, b, at) { return }

  power = if b.get(at + 1) is some('+' | '-') { at + 2 } else { at + 1 }
  if exponent_end(form, a, at) > at { same_digits(form, decimal_digits.bytes, a, b, shared, power) }
}

proof fn same_digits(form: NumberForm, digits: [u8], a: [u8], b: [u8], shared: Int, at: Int) {
  require form.is_valid(), has_no_space(digits), at >= 0
  require agree(a, b, shared, digits_end(form, digits, a, at), 2)
  decreases shared - at
  claim digits_end(form, digits, b, at) == digits_end(form, digits, a, at)

  if not is_listed(digits, a, at) { return }

  if is_listed(digits, a, at + 1) {
    same_digits(form, digits, a, b, shared, at + 1)
  } else if is_listed(form.group_separators.bytes, b, at + 1) {
    if is_listed(digits, a, at + 2) { same_digits(form, digits, a, b, shared, at + 2) }
  }
}

pub proof fn same_string_end(form: StringForm, a: [u8], b: [u8], shared: Int, at: Int) {
  require form.is_valid()
  require string_end(form, a, at) is some(end) and agree(a, b, shared, end, max(form.close.size, 4))
  decreases shared - at
  claim string_end(form, b, at) == string_end(form, a, at)

  close = form.close.bytes
  same_literal(close, a, b, shared, at)
  if appears_at(a, close, at) {
    if form.doubles_close and appears_at(a, close, at + close.size) {
      same_string_end(form, a, b, shared, at + 2 * close.size)
    }

    return
  }

  if is_character(form.escape, a, at) {
    escaped = at + utf8_width(a[at])
    is_pair = a.get(escaped) == '\r' and a.get(escaped + 1) == '\n'
    same_string_end(form, a, b, shared, if is_pair { escaped + 2 } else { escaped + 1 })
  } else {
    same_string_end(form, a, b, shared, at + 1)
  }
}

pub proof fn same_pattern(form: PatternForm, words: WordForm, a: [u8], b: [u8], shared: Int) {
  require words.is_valid()
  require pattern_size(form, words, a) is some(size) and agree(a, b, shared, size, 4)
  claim pattern_size(form, words, b) == pattern_size(form, words, a)

  same_closer_end(form, a, b, shared, form.open.size, false)
  if form.takes_flags and closer_end(form, a, form.open.size, false) is some(end) {
    same_word_end(words, a, b, shared, end)
  }
}

proof fn same_closer_end(
  form: PatternForm,
  a: [u8],
  b: [u8],
  shared: Int,
  at: Int,
  is_in_class: Bool,
) {
  require closer_end(form, a, at, is_in_class) is some(end) and agree(a, b, shared, end, 4)
  decreases shared - at
  claim closer_end(form, b, at, is_in_class) == closer_end(form, a, at, is_in_class)

  if not is_in_class and appears_at(a, form.close.bytes, at) { return }

  same_character(form.escape, a, b, shared, at)
  if is_character(form.escape, a, at) {
    same_closer_end(form, a, b, shared, at + utf8_width(a[at]) + 1, is_in_class)
    return
  }

  if is_character(bracket(form, is_in_class), a, at) {
    same_closer_end(form, a, b, shared, at + utf8_width(a[at]), not is_in_class)
  } else {
    same_closer_end(form, a, b, shared, at + 1, is_in_class)
  }
}

proof fn same_character(wanted: Char?, a: [u8], b: [u8], shared: Int, at: Int) {
  require at >= 0, agree(a, b, shared, at + 1, 4)
  claim if is_character(wanted, b, at) { is_character(wanted, a, at) }
  claim if is_character(wanted, a, at) and at + utf8_width(a[at]) <= shared {
    is_character(wanted, b, at)
  }
}

pub proof fn same_block_end(
  form: CommentForm,
  close: [u8],
  a: [u8],
  b: [u8],
  shared: Int,
  at: Int,
  depth: Int,
) {
  require form.is_valid(), at >= 0
  require block_end(form, close, a, at, depth) is some(end)
    and agree(a, b, shared, end, form.open.size)
  decreases shared - at
  claim block_end(form, close, b, at, depth) == block_end(form, close, a, at, depth)

  if appears_at(a, close, at) {
    if depth != 1 {
      same_block_end(form, close, a, b, shared, at + close.size, depth - 1)
    }
  } else if form.nests and appears_at(a, form.open.bytes, at) {
    same_block_end(form, close, a, b, shared, at + form.open.size, depth + 1)
  } else {
    same_block_end(form, close, a, b, shared, at + 1, depth)
  }
}
