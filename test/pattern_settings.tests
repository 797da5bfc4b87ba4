// Which pattern forms are accepted.
import squeeze { CommentForm, LineBreaks, PatternForm, Syntax }
import ./helpers { refusal, scripts, slashes, with_pattern }

fn refusal_of(form: PatternForm) -> Text? { refusal(with_pattern(form)) }

// The form with this entry in the lists that are marked.
fn listing(entry: Text, lists: [Bool]) -> PatternForm {
  entries: List<List<Text>> = lists.map(is_marked => if is_marked { [entry] } else { [] })
  PatternForm { ..slashes, after: entries[0], not_after: entries[1], unclear_after: entries[2] }
}

fn in_each_list(entry: Text) -> List<PatternForm> {
  List.filled_by(3, list => listing(entry, [list == 0, list == 1, list == 2]))
}

test "a pattern's delimiters can't be empty" {
  expect refusal_of(PatternForm { ..slashes, open: "" }) == `the pattern opener "" is empty`
  expect refusal_of(PatternForm { ..slashes, close: "" }) == `the pattern closer "" is empty`
}

test "no character of a pattern form can be whitespace" {
  space: Char = each(' ', '\t', '\n', '\r', '\u{c}')
  form = each(
    PatternForm { ..slashes, open: "#{space}" },
    PatternForm { ..slashes, close: "#{space}" },
    PatternForm { ..slashes, escape: space },
    PatternForm { ..slashes, class: (space, ']') },
    PatternForm { ..slashes, class: ('[', space) },
  )

  expect refusal_of(form) is some(message) and message.ends_with("{space}\" contains whitespace")
}

test "a pattern can share its opener with an operator, but not with any other opener" {
  for open in ["'", "//", "/*", "/"] {
    expect refusal(Syntax { ..scripts, patterns: [slashes, PatternForm { open, close: "#" }] })
      == "the opener \"{open}\" is also declared as something else"
  }

  for open in ["+", "/=", "#", "/*?", "/*!?", "''"] {
    expect refusal(Syntax { ..scripts, patterns: [slashes, PatternForm { open, close: "#" }] })
      is none
  }
}

test "a pattern's closer can't start with its escape or with what begins a class" {
  tail = each("", "/")
  expect refusal_of(PatternForm { ..slashes, close: "[{tail}" })
    == `the class character "[" also starts its pattern's closer`
  expect refusal_of(PatternForm { ..slashes, close: "\\{tail}" })
    == `the escape "\" also starts its pattern's closer`
}

test "a pattern's closer may hold those later on, and may start with what ends a class" {
  expect refusal_of(PatternForm { ..slashes, close: each("/[", "/\\", "]") }) is none
}

test "the class characters may be the same as each other, but not as the escape" {
  escape: Char = each('[', ']')
  expect refusal_of(PatternForm { ..slashes, escape })
    == "the escape \"{escape}\" is also declared as something else"
  expect refusal_of(PatternForm { ..slashes, class: ('|', '|') }) is none
}

test "a token can be in only one of a pattern's lists" {
  lists = List.filled_by(3, _ => each(false, true))
  expect refusal_of(listing(")", lists))
    == if lists.count(is_marked => is_marked) > 1 {
      `the token before a pattern ")" is also declared as something else`
    } else {
      none
    }
}

test "what's listed before a pattern has to be a word, a number, a string or an operator" {
  entry = each(") )", "", " ", "))", "]", "/a/", "/*! a */", "//", "'a")
  for form in in_each_list(entry) {
    expect refusal_of(form)
      == "the token before a pattern \"{entry}\" isn't a single word, number, string or operator"
  }
}

test "any of those can be listed, even an operator that starts with a pattern's opener" {
  entry = each("a", "1", "'a b'", "+", "/", "/=")
  for form in in_each_list(entry) { expect refusal_of(form) is none }

  line_breaks = each(LineBreaks { after: [entry] }, LineBreaks { not_after: [entry] })
  expect refusal(Syntax { ..scripts, line_breaks }) is none
}

test "an opener that isn't an operator can't be listed" {
  expect refusal_of(PatternForm { open: "#", close: "#", not_after: ["#"] })
    == `the token before a pattern "#" isn't a single word, number, string or operator`
}
