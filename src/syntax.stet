// The declaration of a notation's tokens.
import ./errors { check_required }
import ./numbers { NumberForm }
import ./words { WordForm }

// At each place in a text, the longest match is the token. In a tie, an operator beats a number,
// which beats a word.
pub data Syntax {
  // All the fixed tokens, including punctuation such as "(" and ",".
  operators: List<Text> = [],
  words: WordForm = WordForm {},
  numbers: List<NumberForm> = [],
}

internal fn Syntax.check(self) {
  for operator in @operators { check_required("operator", operator) }
  @words.check()
  for form in @numbers { form.check() }
}
