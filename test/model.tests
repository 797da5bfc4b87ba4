// A slow, plain scanner that shares no code with the package. Where the package reads forward, this
// asks of every prefix of the text whether it's a whole token, and takes the longest that is.
import squeeze {
  CommentForm, Kind, LineBreaks, NumberForm, PatternForm, StringForm, Syntax, SyntaxProblem,
  WordForm,
}

// The letters and marks outside ASCII that the model's callers use. It takes any other for a
// symbol.
const unicode_word_characters = "é\u{93f}"

pub data ModelToken { kind: Kind, text: Text }

// Returns none if the text doesn't scan.
pub fn scan(syntax: Syntax, source: Str) -> List<ModelToken>? {
  var tokens = List<ModelToken>(), rest = source
  while not rest.is_empty() {
    (kind, size) = try first_piece(syntax, tokens, rest)
    text = rest[..size]
    if kind is some(known) {
      tokens.push(ModelToken { kind: known, text })
    } else if has_line_break(text) and line_break_matters(syntax.line_breaks, tokens) {
      tokens.push(ModelToken { kind: :line_break, text: "\n" })
    }

    rest = rest[size..]
  }

  tokens
}

fn has_line_break(text: Str) -> Bool { text.contains("\n") or text.contains("\r") }

fn line_break_matters(rules: LineBreaks, before: [ModelToken]) -> Bool {
  last =
    before.last_where(token => token.kind is not :line_comment | :block_comment) else return false
  if last.kind == :pattern { return rules.after_strings }
  if rules.not_after.has(last.text) { return false }

  rules.after.has(last.text)
    or (last.kind == :word and rules.after_words)
    or (last.kind == :number and rules.after_numbers)
    or (last.kind == :string and rules.after_strings)
    or (last.kind == :operator and rules.after_operators)
}

// Returns every way to cut the text in two, from the shortest first part to the longest.
fn cuts(text: Str) -> List<(Str, Str)> {
  var found = List<(Str, Str)>()
  for at in 0..=text.size {
    if text.is_boundary(at) { found.push((text[..at], text[at..])) }
  }

  found
}

type Opening = may | may_not | unclear

// Returns the tokens that there would be if no comment were protected.
fn without_comments(rules: LineBreaks, tokens: [ModelToken]) -> List<ModelToken> {
  var left = List<ModelToken>()
  for token in tokens {
    if token.kind is not :line_comment | :block_comment | :line_break {
      left.push(token)
    } else if has_line_break(token.text) and line_break_matters(rules, left) {
      left.push(ModelToken { kind: :line_break, text: "\n" })
    }
  }

  left
}

fn opening(form: PatternForm, rules: LineBreaks, before: [ModelToken]) -> Opening {
  visible = without_comments(rules, before)
  if form.opens_after_line_break and visible.last()?.kind == :line_break { return :may }

  last = visible.last_where(token => token.kind != :line_break) else return :may
  for (list, answer) in [
    (form.unclear_after, Opening.unclear),
    (form.not_after, Opening.may_not),
    (form.after, Opening.may),
  ] {
    if last.kind != :pattern and list.has(last.text) { return answer }
  }

  if last.kind == :operator { :may } else { :may_not }
}

fn first_piece(syntax: Syntax, before: [ModelToken], text: Str) -> (Kind?, Int)? {
  if " \t\n\r\u{c}".contains(text.first_chars(1)) { return (none, 1) }

  next = syntax.patterns.filter(form => text.starts_with(form.open))
  allowed = next.filter(form => opening(form, syntax.line_breaks, before) == :may)
  for form in next.filter(form => opening(form, syntax.line_breaks, before) == :unclear) {
    if longest_piece(syntax, allowed + [form], text).opener == form.open { return none }
  }

  longest_piece(syntax, allowed, text).piece
}

// There's no piece if what won isn't closed, or if nothing matches. If a pattern won, its opener is
// given too.
data Contest { piece: (Kind?, Int)?, opener: Text? = none }

// Takes the patterns that may open, and whose opener comes next.
fn longest_piece(syntax: Syntax, patterns: [PatternForm], text: Str) -> Contest {
  for (head, rest) in reverse cuts(text) {
    for form in patterns {
      if form.open == head {
        after = after_pattern(form, syntax.words, rest)
        return Contest {
          piece: after.map(left => (some(Kind.pattern), text.size - left.size)),
          opener: head,
        }
      }
    }

    for form in syntax.comments {
      if form.open == head { return Contest { piece: first_comment(form, text) } }
    }

    for form in syntax.strings {
      if form.open == head {
        return Contest {
          piece: after_string(form, rest).map(left => (some(Kind.string), text.size - left.size)),
        }
      }
    }

    if patterns.is_empty() and syntax.operators.has(head) {
      return Contest { piece: (:operator, head.size) }
    }

    if syntax.numbers.any(form => is_number(form, syntax.words, head)) {
      return Contest { piece: (:number, head.size) }
    }

    if is_word(syntax.words, head) { return Contest { piece: (:word, head.size) } }
  }

  Contest { piece: none }
}

fn is_made_of(text: Str, characters: Str) -> Bool {
  text.char_list().all(character => characters.contains("{character}"))
}

fn is_made_of_listed(form: WordForm, text: Str, listed: Str) -> Bool {
  is_made_of(text, listed + if form.allows_unicode { unicode_word_characters } else { "" })
}

fn is_word(form: WordForm, text: Str) -> Bool {
  first = text.first_chars(1)
  first != ""
    and is_made_of_listed(form, first, form.first)
    and is_made_of_listed(form, text[first.size..], form.rest)
}

fn is_number(form: NumberForm, words: WordForm, text: Str) -> Bool {
  body = text.strip_prefix(form.prefix) else return false
  cuts(body).any(((value, suffix)) => {
    (suffix == "" or (form.takes_suffix and is_made_of_listed(words, suffix, words.rest)))
      and cuts(value).any(
        ((mantissa, exponent)) => (exponent == "" or is_exponent(form, exponent))
          and is_mantissa(form, mantissa)
      )
  })
}

fn is_mantissa(form: NumberForm, text: Str) -> Bool {
  (whole, after_point) = text.cut('.')
  has_whole = is_digit_run(form, whole, form.digits)
  fraction = after_point else return has_whole
  has_fraction = is_digit_run(form, fraction, form.digits)

  (has_whole and has_fraction and form.fraction != :absent)
    or (whole == "" and has_fraction and form.fraction is :leading_point | :any_point)
    or (has_whole and fraction == "" and form.fraction is :trailing_point | :any_point)
}

fn is_exponent(form: NumberForm, text: Str) -> Bool {
  form.exponent_marks.contains(text.first_chars(1))
    and ["", "+", "-"].any(
      sign => text[1..].strip_prefix(sign) is some(power)
        and is_digit_run(form, power, "0123456789")
    )
}

fn is_digit_run(form: NumberForm, text: Str, digits: Str) -> Bool {
  groups = text.split_in(ascii_set_where(byte => form.group_separators.has(byte)))
  groups.all(group => group != "" and is_made_of(group, digits))
}

// Takes the text after a string's opener, and returns the text after its closer.
fn after_string(form: StringForm, inside: Str) -> Str? {
  from inside

  var rest = inside
  while not rest.is_empty() {
    first = rest.first_chars(1)
    if form.doubles_close and rest.strip_prefix(form.close.repeat(2)) is some(after) {
      rest = after
    } else if rest.strip_prefix(form.close) is some(after) {
      return after
    } else if form.escape is some(escape) and rest.strip_prefix("{escape}") is some(after) {
      rest = after.strip_prefix("\r\n") else after[after.first_chars(1).size..]
    } else if has_line_break(first) and not form.is_multiline {
      return none
    } else {
      rest = rest[first.size..]
    }
  }

  none
}

// Takes the text after a pattern's opener, and returns the text after its closer and flags.
fn after_pattern(form: PatternForm, words: WordForm, inside: Str) -> Str? {
  from inside

  var rest = inside
  while not rest.starts_with(form.close) {
    if form.class is some((begin, end)) and rest.strip_prefix("{begin}") is some(members) {
      rest = members
      while not rest.starts_with("{end}") { rest = try after_item(form, rest) }
      rest = rest["{end}".size..]
    } else {
      rest = try after_item(form, rest)
    }
  }

  if has_line_break(inside[..inside.size - rest.size]) { return none }
  rest = rest[form.close.size..]
  while form.takes_flags
      and rest != ""
      and is_made_of_listed(words, rest.first_chars(1), words.rest) {
    rest = rest[rest.first_chars(1).size..]
  }

  rest
}

// Drops a character, or an escape and the character after it.
fn after_item(form: PatternForm, text: Str) -> Str? {
  from text

  if text == "" { return none }
  is_escaped = form.escape is some(escape) and text.starts_with("{escape}")
  text[text.first_chars(if is_escaped { 2 } else { 1 }).size..]
}

fn first_comment(form: CommentForm, text: Str) -> (Kind?, Int)? {
  inside = text[form.open.size..]
  close = form.close else ""
  body = if close == "" { try line_body(inside) } else { try block_body(form, close, inside) }

  size = form.open.size + body.size + close.size
  if not form.protected_by.any(marker => body.starts_with(marker)) { return (none, size) }
  (if close == "" { :line_comment } else { :block_comment }, size)
}

// Takes the text after a line comment's opener, and returns the rest of its line. Returns none if
// some reader would end that line sooner.
fn line_body(inside: Str) -> Str? {
  from inside

  body = inside.cut_text("\r\n").0.cut('\n').0
  if body.char_list().any(character => character is '\r' | '\u{85}' | '\u{2028}' | '\u{2029}') {
    return none
  }

  body
}

// Takes the text after a block comment's opener, and returns the part before its closer.
fn block_body(form: CommentForm, close: Str, inside: Str) -> Str? {
  from inside

  var at = 0
  while not inside[at..].starts_with(close) {
    if at == inside.size { return none }
    if form.nests and inside[at..].strip_prefix(form.open) is some(inner) {
      at += form.open.size + (try block_body(form, close, inner)).size + close.size
    } else {
      at += inside[at..].first_chars(1).size
    }
  }

  inside[..at]
}

// Takes a text that was squeezed with no width, and wraps it. A space can be wrapped if the tokens
// are the same with a line feed in its place.
pub fn wrap(syntax: Syntax, compact: Str, width: Int) -> Text {
  var spaces = List<Int>()
  for at, byte in compact.bytes {
    if byte == ' ' and scan(syntax, with_line_feed(compact, at)) == scan(syntax, compact) {
      spaces.push(at)
    }
  }

  var text = copy compact
  for index, space in spaces {
    before = text[..space].replace("\r", "\n").cut_last('\n')
    after = text[space..(spaces.get(index + 1) else text.size)].replace("\r", "\n").cut('\n')
    line = (before.1 else before.0) + after.0
    if line.size > width { text = with_line_feed(text, space) }
  }

  text
}

fn with_line_feed(text: Str, at: Int) -> Text { text[..at] + "\n" + text[at + 1..] }

// Says why a made-up syntax is refused, if it is. This knows only the mistakes that
// random_syntax.tests makes.
pub fn syntax_problem(syntax: Syntax) -> SyntaxProblem? {
  if syntax.numbers.any(form => form.digits.has('e') and form.exponent_marks.has('e')) {
    return :ambiguous
  }

  var of_markers = List<SyntaxProblem>()
  for form in syntax.comments {
    if form.nests and form.close is some(close) and form.open.starts_with(close) {
      return :starts_opener
    }

    of_markers += form.protected_by.filter_map(marker => marker_problem(syntax, form, marker))
    if of_markers.has(:has_closer) { return :has_closer }
  }

  if of_markers.has(:hidden) { :hidden } else { of_markers.first() }
}

// Says why a marker couldn't protect a comment of this form, if it couldn't.
pub fn marker_problem(syntax: Syntax, form: CommentForm, marker: Str) -> SyntaxProblem? {
  if form.close is some(close) and marker.contains(close) { return :has_closer }

  longer_starts = cuts(marker)[1..].map(((head, _)) => form.open + head)
  if syntax.comments.any(other => longer_starts.has(other.open)) { return :hidden }

  is_hidden = longer_starts.any(start => {
    syntax.operators.has(start)
      or is_word(syntax.words, start)
      or syntax.numbers.any(number => is_number(number, syntax.words, start))
      or syntax.strings.any(string => string.open == start)
      or syntax.patterns.any(pattern => pattern.open == start)
  })

  if is_hidden { :hidden_by_token } else { none }
}
