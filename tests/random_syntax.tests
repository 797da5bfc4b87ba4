// Makes up syntaxes and texts from so few characters that their tokens collide all the time.
import random { Rng }
import squeeze { CommentForm, Fraction, LineBreaks, NumberForm, StringForm, Syntax, WordForm }

// In UTF-8, é and × start with the same byte. The last of these is a spacing mark.
const characters: List<Text> = [".", "+", "-", "/", "'", "e", "1", "é", "×", "\u{93f}"]
const gaps: List<Text> = ["", "", " ", " ", " \t", "\n", "\r\n", "\r"]

pub fn draw_syntax(edit rng: Rng) -> Syntax {
  // Taking the openers and operators from one set keeps them distinct.
  var literals = Set<Text>()
  while literals.size < 8 { literals.add(draw_literal(edit rng)) }
  literals.extend([".", "+", "-", "/", "'", "×", "\u{93f}"])
  var operators = literals.keys()

  strings = List.filled_by(rng.below(3), _ => draw_string(edit rng, operators.remove(0)))
  var comments = List.filled_by(rng.below(3), _ => draw_comment(edit rng, operators.remove(0)))

  // This opener hides the first comment's marker, if that's "e".
  if comments.size == 1 and rng.chance(0.3) and not literals.has("{comments[0].open}e") {
    comments.push(draw_comment(edit rng, "{comments[0].open}e"))
  }

  line_breaks = LineBreaks {
    after_words: rng.chance(0.5),
    after_numbers: rng.chance(0.5),
    after_strings: rng.chance(0.5),
    after_operators: rng.chance(0.5),
    after: [operators[0]],
    not_after: [operators[1]],
  }

  words = WordForm {
    first: pick(edit rng, ["eé", "eé1", "e+"]),
    rest: pick(edit rng, ["eé1", "e.", ""]),
    allows_unicode: rng.chance(0.3),
  }

  numbers = List.filled_by(rng.between(1, 2), _ => draw_number(edit rng))
  Syntax { operators, words, numbers, strings, comments, line_breaks }
}

// Most of these texts scan, but not all.
pub fn draw_source(edit rng: Rng, syntax: Syntax) -> Text {
  body = pick(edit rng, ["", "e", "e \n", "\\\r\n", " \\'", "e\r", "e\u{85}"])
  pieces = characters
    + syntax.operators
    + syntax.strings.map(form => "{form.open}{body}{form.close}")
    + syntax.comments.map(form => "{form.open}{body}{form.close else "\n"}")

  var source = ""
  for _ in 0..rng.below(9) { source += pick(edit rng, pieces) + pick(edit rng, gaps) }
  source
}

fn draw_number(edit rng: Rng) -> NumberForm {
  NumberForm {
    prefix: pick(edit rng, ["", "", "", "+", "1e", "/é/é"]),
    digits: pick(edit rng, ["1", "1", "1e"]),
    group_separators: pick(edit rng, ["", "'"]),
    fraction: Fraction.all[rng.below(Fraction.all.size)],
    exponent_marks: pick(edit rng, ["", "e", "/"]),
    takes_suffix: rng.chance(0.5),
  }
}

fn draw_string(edit rng: Rng, open: Str) -> StringForm {
  StringForm {
    open,
    close: if rng.chance(0.5) { open } else { draw_literal(edit rng) },
    escape: if rng.chance(0.5) { '\\' } else { none },
    doubles_close: rng.chance(0.5),
    is_multiline: rng.chance(0.5),
  }
}

fn draw_comment(edit rng: Rng, open: Str) -> CommentForm {
  close: Text? = if rng.chance(0.5) { draw_literal(edit rng) } else { none }
  CommentForm {
    open,
    close,
    nests: close is not none and rng.chance(0.5),
    protected_by: List.filled_by(rng.below(2), _ => pick(edit rng, ["", "e"])),
  }
}

fn draw_literal(edit rng: Rng) -> Text {
  List.filled_by(rng.between(1, 4), _ => pick(edit rng, characters)).join("")
}

fn pick(edit rng: Rng, choices: [Text]) -> Text { choices[rng.below(choices.size)] }
