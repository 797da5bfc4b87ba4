// The scanner reads bytes, but no lexeme ends inside a character or a CR LF.
import ../numbers { NumberForm }
import ../rule { Rule }
import ../spec/contexts { Past }
import ../spec/forms {
  closer_end, exponent_end, mantissa_end, number_size, word_character_size, word_end,
}
import ../spec/lexemes { rules_of, winning_pattern, winning_rule }
import ../syntax { Syntax }
import ../words { WordForm }

pub proof fn lexeme_is_whole(syntax: Syntax, text: [u8], past: Past, size: Int) {
  require is_utf8(text), every rule in rules_of(syntax) { rule.is_valid() }
  require lexemes.read(syntax, text, past) is :token(_, end) | :dropped(end) and end == size
  claim text.is_boundary(size)

  if text[0].is_space() { return }
  if winning_pattern(syntax, text, past) is some(form) {
    if closer_end(form, text, form.open.size, false) is some(end) {
      utf8_match(text, form.close.bytes, end - form.close.size)
      word_is_whole(syntax.words, text, end)
    }
  } else if winning_rule(syntax, text, past) is some(rule) {
    match_is_whole(rule, text, size)
  }
}

proof fn match_is_whole(rule: Rule, text: [u8], size: Int) {
  require is_utf8(text), rule.is_valid(), size > 0
  require lexemes.read_by(rule, text) is :token(_, end) | :dropped(end) and end == size
  claim text.is_boundary(size)

  if rule is :comment(form) and form.close is some(close) {
    utf8_match(text, close.bytes, size - close.size)
  }

  if rule is :number(form, words) { number_is_whole(form, words, text) }
  if rule is :word(form) {
    word_is_whole(form, text, word_character_size(form, form.first.bytes, text, 0))
  }
}

proof fn number_is_whole(form: NumberForm, words: WordForm, text: [u8]) {
  require is_utf8(text), form.is_valid(), number_size(form, words, text) > 0
  claim text.is_boundary(number_size(form, words, text))

  end = exponent_end(form, text, mantissa_end(form, text))
  word_is_whole(words, text, end)
}

proof fn word_is_whole(form: WordForm, text: [u8], at: Int) {
  require is_utf8(text), text.is_boundary(at)
  decreases text.size - at
  claim text.is_boundary(word_end(form, text, at))

  size = word_character_size(form, form.rest.bytes, text, at)
  if size > 0 { word_is_whole(form, text, at + size) }
}

pub proof fn line_ending_is_whole(syntax: Syntax, text: [u8], past: Past, size: Int) {
  require every rule in rules_of(syntax) { rule.is_valid() }
  require lexemes.read(syntax, text, past) == :dropped(size)
  claim not (text[size - 1] == '\r' and text.get(size) == '\n')
}
