// Numbers: a prefix, digits, and perhaps a fraction, an exponent and a suffix.
import ./errors { InvalidSyntax, check_characters, check_required, has_no_space }
import ./spec/forms
import ./words { WordForm }

// Where a number may have a point: nowhere, as in 1.5 only, also as in .5, also as in 1., or in all
// three ways.
pub table Fraction | allows_point: Bool | may_lead: Bool | may_trail: Bool {
  absent           | false              | false          | false
  inner_point      | true               | false          | false
  leading_point    | true               | true           | false
  trailing_point   | true               | false          | true
  any_point        | true               | true           | true
}

// One way to write a number. The defaults describe a decimal integer. A sign is usually an
// operator, but a form with the prefix "-" makes it part of the number.
pub data NumberForm {
  // What the number has to start with, such as "0x".
  prefix: Text = "",
  digits: Text = words.digits,
  // Characters that may stand singly between two digits, such as "_".
  group_separators: Text = "",
  fraction: Fraction = :absent,
  // Characters that start an exponent, such as "eE". An optional sign and decimal digits follow.
  exponent_marks: Text = "",
  // Whether word characters right after the number belong to it, as in 10px. That keeps the space
  // in "1 from", which many languages insist on. Turn it off if 2x is two tokens.
  takes_suffix: Bool = true,
}

// What it takes for a space to end any number, and for no number to end inside a character.
internal spec fn NumberForm.is_valid(self) -> Bool {
  has_no_space(@prefix.bytes)
    and has_no_space(@digits.bytes)
    and has_no_space(@group_separators.bytes)
    and has_no_space(@exponent_marks.bytes)
    and every digit in @digits.bytes { digit < 128 }
}

internal fn NumberForm.check(self) {
  claim if succeeds { @is_valid() }

  check_characters("number prefix", @prefix)
  check_required("list of digits", @digits)
  check_ascii("list of digits", @digits)
  check_ascii("list of group separators", @group_separators)
  check_ascii("list of exponent marks", @exponent_marks)

  // If e were both a digit and an exponent mark, 1e+1 could be read as a number or as a sum.
  var taken = if @fraction.allows_point { "." } else { "" }
  for list in [@digits, @group_separators, @exponent_marks] {
    if list.bytes.first_where(byte => taken.has(byte)) is some(shared) {
      fail InvalidSyntax { part: "number character", value: "{Char(shared)}", problem: :ambiguous }
    }

    taken += list
  }
}

fn check_ascii(part: Str, value: Str) {
  check_characters(part, value)
  if not value.bytes.is_ascii() { fail InvalidSyntax { part, value, problem: :not_ascii } }
}

// Returns the size of the number that the text starts with, or 0 if there isn't one.
internal fn NumberForm.match_size(self, text: [u8], word_form: WordForm) -> Size {
  claim result == forms.number_size(self, word_form, text)

  if not text.starts_with(@prefix) { return 0 }

  whole_end = @skip_digits(text, @prefix.size, @digits)
  mantissa_end = @skip_fraction(text, whole_end, has_whole_part: whole_end > @prefix.size)
  if mantissa_end == @prefix.size { return 0 }

  end = @skip_exponent(text, mantissa_end)
  if @takes_suffix { word_form.skip_rest(text, end) } else { end }
}

internal fn NumberForm.may_start_with(self, byte: u8) -> Bool {
  if @prefix.get(0) is some(first) { return byte == first }
  @digits.bytes.has(byte) or (byte == '.' and @fraction.may_lead)
}

// Each of these returns where its part of the number ends, or `start` if the part isn't there.

fn NumberForm.skip_digits(self, text: [u8], start: Size, digits: Str) -> Size {
  claim result == forms.digits_end(self, digits.bytes, text, start)

  var at = start
  loop {
    invariant at == start or (at > start and forms.is_listed(digits.bytes, text, at - 1))
    invariant forms.digits_end(self, digits.bytes, text, max(at - 1, start))
      == forms.digits_end(self, digits.bytes, text, start)

    if is_one_of(text, at, digits) {
      at += 1
    } else if at > start
        and is_one_of(text, at, @group_separators)
        and is_one_of(text, at + 1, digits) {
      at += 2
    } else {
      return at
    }
  }
}

inline fn NumberForm.skip_fraction(self, text: [u8], start: Size, has_whole_part: Bool) -> Size {
  is_allowed = if has_whole_part { @fraction.allows_point } else { @fraction.may_lead }
  if not is_allowed or text.get(start) != '.' { return start }

  end = @skip_digits(text, start + 1, @digits)
  if end > start + 1 or (has_whole_part and @fraction.may_trail) { end } else { start }
}

inline fn NumberForm.skip_exponent(self, text: [u8], start: Size) -> Size {
  claim result == forms.exponent_end(self, text, start)

  if not is_one_of(text, start, @exponent_marks) { return start }

  digits_start = if is_one_of(text, start + 1, "+-") { start + 2 } else { start + 1 }
  end = @skip_digits(text, digits_start, words.digits)
  if end > digits_start { end } else { start }
}

fn is_one_of(text: [u8], at: Int, characters: Str) -> Bool {
  text.get(at) is some(byte) and characters.bytes.has(byte)
}
