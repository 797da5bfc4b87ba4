// Settles whether a pattern or a rule wins at a place, under a syntax that declares patterns.
import ./context { Context }
import ./errors { ScanProblem }
import ./line_breaks { LineBreaks }
import ./patterns { PatternForm }
import ./rule { Lexeme, literal_size }
import ./rule_index { RuleIndex }
import ./spec/lexemes { rules_of }
import ./syntax { Syntax }

// Reads a lexeme that isn't whitespace.
pub fn read_winner(syntax: Syntax, index: RuleIndex, text: [u8], context: Context) -> Lexeme
    fails ScanProblem {
  require text.size > 0
  proved require not text[0].is_space() and index.rules == rules_of(syntax)
  proved require syntax.line_breaks.is_valid() and every form in syntax.patterns { form.is_valid() }
  claim if succeeds {
    lexemes.read(syntax, text, context.past()) == result.reading()
  }

  claim if fails problem {
    lexemes.read(syntax, text, context.past()) == :refused(problem)
  }

  proof unfold lexemes.read(syntax, text, context.past())

  // At most places there's no contest.
  if not syntax.patterns.any(form => text.starts_with(form.open)) {
    return index.read_longest(text, with_operators: true)
  }

  breaks = syntax.line_breaks
  form = longest_opener(syntax.patterns, breaks, text, context)
    else return index.read_longest(text, with_operators: true)

  // The opener wins unless something other than an operator is longer.
  if index.longest_match(text, with_operators: false).size <= form.open.size {
    if form.permission(breaks, context) is :unclear { fail :unclear_pattern }
    size = form.full_size(text, syntax.words) else fail :unclosed_pattern
    return Lexeme { kind: :pattern, size }
  }

  may_open = syntax.patterns.any(
    each => text.starts_with(each.open) and each.permission(breaks, context) is :allowed
  )
  index.read_longest(text, with_operators: not may_open)
}

// Of the pattern forms that aren't forbidden here, finds the one with the longest opener that the
// text starts with.
fn longest_opener(
  forms: [PatternForm],
  breaks: LineBreaks,
  text: [u8],
  context: Context,
) -> read PatternForm? {
  from forms
  proved require breaks.is_valid()
  claim result == lexemes.longest_opener(forms, breaks, text, context.past())

  var best = 0, best_size = 0
  for index, form in forms {
    invariant best_size
      == (lexemes.longest_opener(forms[..index], breaks, text, context.past())?.open.size else 0)

    size = literal_size(text, form.open)
    if size > best_size and form.permission(breaks, context) is not :forbidden {
      best = index
      best_size = size
    }
  }

  if best_size == 0 { none } else { forms[best] }
}
