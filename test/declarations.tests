// Which syntaxes are accepted. The claims would let `Squeezer.new` refuse any of them.
import random
import squeeze {
  CommentForm, Fraction, InvalidSyntax, LineBreaks, NumberForm, Squeezer, StringForm, Syntax,
}
import ./helpers { refusal, squeezed, texts }
import ./model
import ./random_syntax { add_patterns, draw_syntax, with_usable_markers }

fn is_accepted(syntax: Syntax) -> Bool { refusal(syntax) is none }

type Role = operator | string | comment

test "two declarations may have the same text only if both are operators" {
  roles = [each(Role.all), each(Role.all)]
  values: List<Text> = ["#", each("#", "##", "%")]
  var syntax = Syntax {}
  for index, open in values {
    match roles[index] {
      :operator => syntax.operators.push(open)
      :string => syntax.strings.push(StringForm { open, close: "'" })
      :comment => syntax.comments.push(CommentForm { open })
    }
  }

  expect is_accepted(syntax) == (values[0] != values[1] or roles.all(role => role == :operator))
}

test "a number form is accepted just if its characters are ASCII and have one role each" {
  lists: List<Text> = List.filled_by(3, _ => each("1", "e", "_", ".", "’"))
  fraction = each(Fraction.all)
  form = NumberForm {
    digits: lists[0],
    group_separators: lists[1],
    exponent_marks: lists[2],
    fraction,
  }

  used = if fraction == :absent { lists } else { lists + ["."] }
  expect is_accepted(Syntax { numbers: [form] })
    == (Set.of(used).size == used.size and not used.has("’"))
}

test "an escape may be anywhere in a string's delimiters but at the start of its closer" {
  open = each("'", "\\", "\\'")
  for (close, expected) in [("'", true), ("'\\", true), ("\\", false), ("\\'", false)] {
    expect is_accepted(Syntax { strings: [StringForm { open, close, escape: '\\' }] }) == expected
  }
}

test "a nesting comment's delimiters may overlap, if its opener doesn't start with its closer" {
  (open, close) = each(("(#", "#"), ("#", "#)"), ("#|", "|#"))
  expect is_accepted(Syntax { comments: [CommentForm { open, close, nests: true }] })
}

test "a word, a number, a string or an operator can be listed before a line break" {
  value = each("a", "1", "'a b'", "+")
  syntax = Syntax {
    operators: ["+"],
    numbers: [NumberForm {}],
    strings: [StringForm { open: "'", close: "'" }],
    line_breaks: LineBreaks { after: [value] },
  }

  expect squeezed(syntax, "{value} \n") == "{value}\n"
}

test "by default, a number has no group separator, point or exponent" {
  character = "{Char(u8(each(33..127)))}"
  syntax = Syntax { operators: [character], numbers: [NumberForm { takes_suffix: false }] }
  expect (texts(syntax, "1{character}1").size == 1) == character.bytes[0].is_digit()
}

test "a made-up syntax is refused just if the model finds a problem, and for that one" (seed: u64) {
  var rng = random.new(seed)
  drawn = draw_syntax(edit rng)

  // With no other marker at fault, one that only a pattern hides is reported.
  for syntax in [drawn, add_patterns(edit rng, with_usable_markers(drawn))] {
    if model.syntax_problem(syntax) is some(expected) {
      expect Squeezer.new(syntax) fails InvalidSyntax { problem, .. } and problem == expected
    } else {
      expect is_accepted(syntax)
    }
  }
}
