// The declaration of a notation's tokens.
import ./comments { CommentForm }
import ./errors { has_no_space }
import ./line_breaks { LineBreaks }
import ./numbers { NumberForm }
import ./patterns { PatternForm }
import ./strings { StringForm }
import ./words { WordForm }

// At each place in a text, the longest match wins, and a string, a comment or a pattern competes
// with just its opener. In a tie, an opener or an operator beats a number, which beats a word.
// Where a pattern may open and its opener comes next, no operator competes.
pub data Syntax {
  // All the fixed tokens, including punctuation such as "(" and ",".
  operators: List<Text> = [],
  words: WordForm = WordForm {},
  numbers: List<NumberForm> = [],
  strings: List<StringForm> = [],
  comments: List<CommentForm> = [],
  line_breaks: LineBreaks = LineBreaks {},
  patterns: List<PatternForm> = [],
  // In bytes, and at least 1. Longer lines are wrapped at the spaces that remain between tokens,
  // except where a line break would matter. No gap is opened, so a line may still be longer.
  line_width: Int? = none,
}

internal spec fn Syntax.is_valid(self) -> Bool { @has_valid_forms() and @line_breaks.is_valid() }

internal spec fn Syntax.has_valid_forms(self) -> Bool {
  @operators.all(operator => has_no_space(operator.bytes))
    and @words.is_valid()
    and @numbers.all(form => form.is_valid())
    and @strings.all(form => form.is_valid())
    and @comments.all(form => form.is_valid())
    and @patterns.all(form => form.is_valid())
}
