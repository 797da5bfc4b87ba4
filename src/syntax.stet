// The declaration of a notation's tokens.
import ./comments { CommentForm }
import ./errors { InvalidSyntax, check_required, has_no_space }
import ./line_breaks { LineBreaks }
import ./numbers { NumberForm }
import ./patterns { PatternForm }
import ./strings { StringForm }
import ./words { WordForm }

// At each place in a text, the longest match wins, and a string, a comment or a pattern competes
// with just its opener. In a tie, an opener or an operator beats a number, which beats a word.
// Where a pattern may open and its opener comes next, no operator competes.
pub data Syntax {
  // All the fixed tokens, including punctuation such as "(" and ",".
  operators: List<Text> = [],
  words: WordForm = WordForm {},
  numbers: List<NumberForm> = [],
  strings: List<StringForm> = [],
  comments: List<CommentForm> = [],
  line_breaks: LineBreaks = LineBreaks {},
  patterns: List<PatternForm> = [],
  // In bytes, and at least 1. Longer lines are wrapped at the spaces that remain between tokens,
  // except where a line break would matter. No gap is opened, so a line may still be longer.
  line_width: Int? = none,
}

internal spec fn Syntax.is_valid(self) -> Bool { @has_valid_forms() and @line_breaks.is_valid() }

spec fn Syntax.has_valid_forms(self) -> Bool {
  @operators.all(operator => has_no_space(operator.bytes))
    and @words.is_valid()
    and @numbers.all(form => form.is_valid())
    and @strings.all(form => form.is_valid())
    and @comments.all(form => form.is_valid())
    and @patterns.all(form => form.is_valid())
}

internal fn Syntax.check(self) {
  claim if succeeds { @is_valid() }

  @check_forms()
  @check_openers()
  @line_breaks.check()
  comments.check_hidden_markers(@comments)
  if @line_width is some(width) and width < 1 {
    fail InvalidSyntax { part: "line width", value: "{width}", problem: :below_one }
  }
}

fn Syntax.check_forms(self) {
  claim if succeeds { @has_valid_forms() }

  for operator in @operators { check_required("operator", operator) }
  @words.check()
  for form in @numbers { form.check() }
  for form in @strings { form.check() }
  for form in @comments { form.check() }
  for form in @patterns { form.check() }
}

// If the same text had two meanings, one of them would be silently ignored. Only a pattern's opener
// may also be an operator, since the token before tells those apart.
fn Syntax.check_openers(self) {
  openers = @strings.map(form => form.open) + @comments.map(form => form.open)
  check_new(openers, Set.of(@operators))
  check_new(@patterns.map(form => form.open), Set.of(openers))
}

fn check_new(openers: [Text], take declared: Set<Text>) {
  for opener in openers {
    if declared.has(opener) {
      fail InvalidSyntax { part: "opener", value: opener, problem: :ambiguous }
    }

    declared.add(opener)
  }
}
