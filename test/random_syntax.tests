// Makes up syntaxes and texts from so few characters that their tokens collide all the time.
import random { Rng }
import squeeze {
  CommentForm, Fraction, LineBreaks, NumberForm, PatternForm, StringForm, Syntax, WordForm,
}
import ./model

// In UTF-8, é and × start with the same byte. The last of these is a spacing mark.
const characters: List<Text> = [".", "+", "-", "/", "'", "e", "1", "é", "×", "\u{93f}"]
const gaps: List<Text> = ["", "", " ", " ", " \t", "\n", "\r\n", "\r"]

// Some of these have mistakes, which `model.syntax_problem` names.
pub fn draw_syntax(edit rng: Rng) -> Syntax {
  // Taking the openers and operators from one set keeps them distinct.
  var literals = Set<Text>()
  while literals.size < 8 { literals.add(draw_literal(edit rng)) }
  literals.extend([".", "+", "-", "/", "'", "×", "\u{93f}"])
  var operators = literals.keys()

  strings = List.filled_by(rng.below(3), _ => draw_string(edit rng, operators.remove(0)))
  var comments = List.filled_by(rng.below(3), _ => draw_comment(edit rng, operators.remove(0)))

  // This opener hides a marker.
  if comments.first_where(form => form.protected_by.has("e")) is some(marked) and rng.chance(0.4) {
    open = "{marked.open}e"
    if not literals.has(open) { comments.push(draw_comment(edit rng, open)) }
  }

  line_breaks = LineBreaks {
    after_words: rng.chance(0.5),
    after_numbers: rng.chance(0.5),
    after_strings: rng.chance(0.5),
    after_operators: rng.chance(0.5),
    after: [operators[0]],
    not_after: [operators[1]],
  }

  words = WordForm {
    first: pick(edit rng, ["eé", "eé1", "e+"]),
    rest: pick(edit rng, ["eé1", "e.", ""]),
    allows_unicode: rng.chance(0.3),
  }

  numbers = List.filled_by(rng.between(1, 2), _ => draw_number(edit rng))
  Syntax { operators, words, numbers, strings, comments, line_breaks }
}

// Returns the syntax with up to three pattern forms, whose openers are often operators.
pub fn add_patterns(edit rng: Rng, syntax: Syntax) -> Syntax {
  var taken = Set.of(syntax.strings.map(form => form.open) + syntax.comments.map(form => form.open))
  var patterns = List<PatternForm>()
  for _ in 0..rng.between(1, 3) {
    open = if rng.chance(0.7) {
      pick(edit rng, syntax.operators + characters)
    } else {
      draw_literal(edit rng)
    }

    if taken.has(open) { continue }
    taken.add(open)
    patterns.push(draw_pattern(edit rng, open, syntax.operators))
  }

  Syntax { ..syntax, patterns }
}

// Puts the empty marker in place of each that would be refused, so that more syntaxes can be tried
// on texts.
pub fn with_usable_markers(syntax: Syntax) -> Syntax {
  var usable = syntax
  for index, form in syntax.comments {
    for edit marker in usable.comments[index].protected_by {
      if model.marker_problem(syntax, form, marker) is not none { marker = "" }
    }
  }

  usable
}

fn draw_pattern(edit rng: Rng, open: Str, operators: [Text]) -> PatternForm {
  // Each operator is in one of the three lists, or in none.
  var lists = List.filled(5, List<Text>())
  for operator in operators { lists[rng.below(5)].push(operator) }

  classes: [(Char, Char)?] = [none, ('[', ']'), ('«', '×'), ('|', '|')]
  escapes: [Char?] = [none, '\\', '¬']
  PatternForm {
    open,
    close: if rng.chance(0.5) { open } else { draw_literal(edit rng) },
    escape: escapes[rng.below(escapes.size)],
    class: classes[rng.below(classes.size)],
    takes_flags: rng.chance(0.5),
    after: lists[0],
    not_after: lists[1],
    unclear_after: if rng.chance(0.5) { lists[2] } else { [] },
    opens_after_line_break: rng.chance(0.5),
  }
}

fn draw_pattern_text(edit rng: Rng, form: PatternForm) -> Text {
  var parts: List<Text> = ["e", " ", "  ", "é"]
  if form.escape is some(escape) {
    parts += ["{escape}{form.close}", "{escape}{escape}", "{escape} "]
  }

  if form.class is some((begin, end)) { parts += ["{begin}{form.close} {end}", "{end}"] }
  form.open + List.filled_by(rng.below(3), _ => pick(edit rng, parts)).join("") + form.close
}

// Most of these texts scan, but not all.
pub fn draw_source(edit rng: Rng, syntax: Syntax) -> Text {
  body = pick(edit rng, ["", "e", "e \n", "\\\r\n", " \\'", "e\r", "e\u{85}"])
  pieces = characters
    + syntax.operators
    + syntax.strings.map(form => "{form.open}{body}{form.close}")
    + syntax.comments.map(form => "{form.open}{body}{form.close else "\n"}")
    + syntax.patterns.flat_map(form => List.filled_by(3, _ => draw_pattern_text(edit rng, form)))

  var source = ""
  for _ in 0..rng.below(9) { source += pick(edit rng, pieces) + pick(edit rng, gaps) }
  source
}

fn draw_number(edit rng: Rng) -> NumberForm {
  NumberForm {
    prefix: pick(edit rng, ["", "", "", "+", "1e", "/é/é"]),
    digits: pick(edit rng, ["1", "1", "1e"]),
    group_separators: pick(edit rng, ["", "'"]),
    fraction: Fraction.all[rng.below(Fraction.all.size)],
    exponent_marks: pick(edit rng, ["", "e", "/"]),
    takes_suffix: rng.chance(0.5),
  }
}

fn draw_string(edit rng: Rng, open: Str) -> StringForm {
  StringForm {
    open,
    close: if rng.chance(0.5) { open } else { draw_literal(edit rng) },
    escape: if rng.chance(0.5) { '\\' } else { none },
    doubles_close: rng.chance(0.5),
    is_multiline: rng.chance(0.5),
  }
}

fn draw_comment(edit rng: Rng, open: Str) -> CommentForm {
  close: Text? = if rng.chance(0.5) { draw_literal(edit rng) } else { none }
  CommentForm {
    open,
    close,
    nests: close is not none and rng.chance(0.5),
    protected_by: List.filled_by(rng.below(2), _ => pick(edit rng, ["", "e"])),
  }
}

fn draw_literal(edit rng: Rng) -> Text {
  List.filled_by(rng.between(1, 4), _ => pick(edit rng, characters)).join("")
}

fn pick(edit rng: Rng, choices: [Text]) -> Text { choices[rng.below(choices.size)] }
