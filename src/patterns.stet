// Patterns, such as regular expressions. Their opener may also be an operator, so the token before
// decides whether one opens.
import ./context { Context }
import ./errors { InvalidSyntax, check_characters, check_required, has_no_space }
import ./line_breaks { LineBreaks }
import ./position { line_ends }
import ./spec/contexts
import ./spec/forms
import ./words { WordForm }

// One way to write a pattern. It has to be closed on the line where it opens.
pub data PatternForm {
  open: Text,
  close: Text,
  // A character that makes the next one ordinary, in a class too.
  escape: Char? = none,
  // The characters that begin and end a class, in which the closer is ordinary. Classes don't nest.
  class: (Char, Char)? = none,
  // Whether word characters right after the closer belong to the pattern, as in /a/gi.
  takes_flags: Bool = false,
  // A pattern may open at the start of the text or after an operator, and not after a word, a
  // number, a string or a pattern. These lists of particular tokens override that.
  after: List<Text> = [],
  not_after: List<Text> = [],
  // After these, a text is refused if the pattern would win.
  unclear_after: List<Text> = [],
  // Whether it may open after any line break that matters, whatever the lists say. One inside a
  // protected comment counts just as it would if the comment were removed.
  opens_after_line_break: Bool = false,
}

// Whether a pattern may open at some place.
pub type Permission = allowed | forbidden | unclear

// What it takes for a space to break up a delimiter.
internal spec fn PatternForm.is_valid(self) -> Bool {
  @open.size > 0 and @close.size > 0 and has_no_space(@open.bytes) and has_no_space(@close.bytes)
}

internal fn PatternForm.check(self) {
  claim if succeeds { @is_valid() }

  check_required("pattern opener", @open)
  check_required("pattern closer", @close)
  if @escape is some(escape) { @check_special("escape", "{escape}") }
  if @class is some((begin, end)) {
    @check_special("class character", "{begin}")
    check_characters("class character", "{end}")
    if @escape is some(escape) and (escape == begin or escape == end) {
      fail InvalidSyntax { part: "escape", value: "{escape}", problem: :ambiguous }
    }
  }

  listed_twice = @after.first_where(text => @not_after.has(text) or @unclear_after.has(text))
    else @not_after.first_where(text => @unclear_after.has(text))
  if listed_twice is some(value) {
    fail InvalidSyntax { part: "token before a pattern", value, problem: :ambiguous }
  }
}

// Checks a character that has a meaning of its own wherever the closer could stand.
fn PatternForm.check_special(self, part: Str, value: Str) {
  check_characters(part, value)
  if @close.starts_with(value) {
    fail InvalidSyntax { part, value, problem: :starts_pattern_closer }
  }
}

internal fn PatternForm.permission(self, breaks: LineBreaks, context: Context) -> Permission {
  proved require breaks.is_valid()
  claim result == contexts.permission(self, breaks, context.past())

  if @opens_after_line_break and context.is_on_new_line(breaks) { return :allowed }
  kind = context.kind else return :allowed

  // The lists can't name a pattern, though one may be spelled like an operator that they do name.
  if kind is :pattern { return :forbidden }

  if @after.has(context.text) { return :allowed }
  if @not_after.has(context.text) { return :forbidden }
  if @unclear_after.has(context.text) { return :unclear }
  if kind is :operator { :allowed } else { :forbidden }
}

// Returns the size of the pattern whose opener the text starts with, including any flags, or none
// if it isn't closed on its line.
internal fn PatternForm.full_size(self, text: [u8], word_form: WordForm) -> Size? {
  proved require @is_valid()
  claim result == forms.pattern_size(self, word_form, text)

  var at = @open.size, is_in_class = false
  while at < text.size and not line_ends.has(text[at]) {
    invariant forms.closer_end(self, text, at, is_in_class)
      == forms.closer_end(self, text, @open.size, false)

    if not is_in_class and text[at..].starts_with(@close) {
      at += @close.size
      return if @takes_flags { word_form.skip_rest(text, at) } else { at }
    }

    if @escape is some(escape) and has_character(text, at, escape) {
      at += escape.utf8_size()
      if text.get(at) is some('\n' | '\r') { return none }

      // One byte of a longer character is enough to skip, since nothing can match the rest.
      at += 1
    } else if @bracket(is_in_class) is some(bracket) and has_character(text, at, bracket) {
      at += bracket.utf8_size()
      is_in_class = not is_in_class
    } else {
      at += 1
    }
  }

  none
}

// Returns the character that would end the class, or begin one.
fn PatternForm.bracket(self, is_in_class: Bool) -> Char? {
  @class.map(((begin, end)) => if is_in_class { end } else { begin })
}

fn has_character(text: [u8], at: Size, character: Char) -> Bool {
  claim result == forms.is_character(character, text, at)

  text.decode_char(at) is some((found, _)) and found == character
}
