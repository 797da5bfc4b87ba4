// The defined reading puts patterns only where spec/places.stet says that they may stand.
import ../patterns { PatternForm }
import ../scanner { Scanner }
import ../spec/contexts { Past, no_past, past_of }
import ../spec/forms { closer_end, word_character_size, word_end }
import ../spec/lexemes
import ../spec/places { are_in_place, is_in_place, is_one_line }
import ../spec/scanning { are_pieces, past_after_lexeme, pieces_of }
import ../syntax { Syntax }
import ../token { Kind, Token, are_from }
import ../words { WordForm }
import ./scanned { past_is_that_of_the_tokens }

pub proof fn tokens_are_in_place(scanner: Scanner, tokens: [Token], source: [u8]) {
  spec syntax = scanner.syntax
  spec pieces = pieces_of(syntax, source, no_past())

  require are_pieces(tokens, pieces, source.size), are_from(tokens, source)

  claim are_in_place(tokens, syntax, source)

  scanned.pieces_follow_each_other(syntax, source, no_past())
  prove every i, token in tokens {
    token.start <= source.size
      and is_in_place(
        syntax,
        token.kind,
        token.text.size,
        source[token.start..],
        past_of(tokens[..i]),
      )
  } by {
    past_is_that_of_the_tokens(tokens, pieces, source.size, i)
    if token.kind is not :line_break {
      piece_was_read(syntax, source, no_past(), i)
      lexeme_is_in_place(
        scanner,
        source[token.start..],
        pieces[i].past,
        token.kind,
        token.text.size,
      )
    }
  }
}

proof fn piece_was_read(syntax: Syntax, text: [u8], past: Past, index: Int) {
  spec pieces = pieces_of(syntax, text, past)
  spec start = text.size - pieces[index].rest.size - pieces[index].size

  require 0 <= index < pieces.size, pieces[index].kind != :line_break
  decreases text.size

  claim 0 <= start <= text.size
    and lexemes.read(syntax, text[start..], pieces[index].past)
      == :token(pieces[index].kind, pieces[index].size)

  if lexemes.read(syntax, text, past) is :token(_, size) | :dropped(size) {
    later = past_after_lexeme(syntax, text, past)
    passed = pieces.size - pieces_of(syntax, text[size..], later).size
    if index >= passed { piece_was_read(syntax, text[size..], later, index - passed) }
  }
}

proof fn lexeme_is_in_place(scanner: Scanner, text: [u8], past: Past, kind: Kind, size: Int) {
  require lexemes.read(scanner.syntax, text, past) == :token(kind, size)
  claim is_in_place(scanner.syntax, kind, size, text, past)

  if lexemes.winning_pattern(scanner.syntax, text, past) is some(form)
      and closer_end(form, text, form.open.size, false) is some(end) {
    body_is_one_line(form, text, form.open.size, false)
    flags_are_one_line(scanner.syntax.words, text, end)
  }
}

proof fn body_is_one_line(form: PatternForm, text: [u8], at: Int, is_in_class: Bool) {
  require form.is_valid()
  decreases max(text.size - at, 0)
  claim if closer_end(form, text, at, is_in_class) is some(end) { is_one_line(text, at, end) }

  if not 0 <= at < text.size { return }
  body_is_one_line(form, text, at + 1, is_in_class)
  if utf8_whole(text, at) {
    body_is_one_line(form, text, at + utf8_width(text[at]) + 1, is_in_class)
    body_is_one_line(form, text, at + utf8_width(text[at]), not is_in_class)
  }
}

proof fn flags_are_one_line(words: WordForm, text: [u8], at: Int) {
  require words.is_valid()
  decreases max(text.size - at, 0)
  claim is_one_line(text, at, word_end(words, text, at))

  size = word_character_size(words, words.rest.bytes, text, at)
  if size > 0 { flags_are_one_line(words, text, at + size) }
}
