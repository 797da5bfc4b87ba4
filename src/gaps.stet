// Decides which of the gaps between tokens have to stay open.
//
// Looking at two neighbors isn't enough: where "..." is an operator, either gap in ". . ." can be
// closed, but not both. How a token is read depends only on the text from there on, though, and on
// the tokens before it, which no gap changes. So the gaps are decided from last to first, each by
// trying the real scanner on the text that will really follow. Later decisions can't change that
// text, so they never make a closed gap unsafe or an open one needless.
part proofs/search

import ./context { Context, past_in }
import ./proofs/scanned { follow_each_other }
import ./rule { Lexeme }
import ./scanner { Scanner, only_patterns_look_back, same_token }
import ./spec/contexts { Past, no_past, past_of }
import ./spec/lexemes
import ./spec/scanning { Piece, are_pieces, pieces_of }
import ./spec/squeezing {
  unwrapped_after, unwrapped_from, is_separated, reads_back, run_reads_back, touches_next,
}
import ./syntax { Syntax }
import ./token { Token, separator_after }

// Says for each token whether a separator has to follow it. Tokens that touch in the source form a
// run, which is never split.
pub fn find_needed(scanner: Scanner, tokens: [Token], source: ProofOnly<List<u8>>) -> List<Bool> {
  spec pieces = pieces_of(scanner.syntax, source, no_past())
  proved require are_pieces(tokens, pieces, source.size)
  proved require every token in tokens { token.text.size > 0 }
  claim never panics
  claim result.size == tokens.size
  claim every i, needed in result { needed == is_separated(scanner.syntax, pieces, i) }
  claim every i, needed in result {
    if needed {
      i + 1 < tokens.size and tokens[i].end() != tokens[i + 1].start
    }
  }

  proof scanned.pieces_follow_each_other(scanner.syntax, source, no_past())

  var is_needed = List.filled(tokens.size, false)

  // The start of the unwrapped text that comes after the current run, and the same with the run in
  // front. Keeping only as much as the scanner needs makes the whole search linear.
  var following = List<u8>(), trial = List<u8>()

  var end = tokens.size, context = scanner.context_following(tokens)
  for start in reverse 0..tokens.size {
    invariant start <= end <= tokens.size and not touches_next(pieces, end - 1)
    invariant every i in start - 1..end - 1 { touches_next(pieces, i) }
    invariant following == visible(scanner, unwrapped_from(scanner.syntax, pieces, end))
    invariant scanner.suits(context, past_of(tokens[..start]))
    invariant every i, needed in is_needed {
      needed == (i >= end and is_separated(scanner.syntax, pieces, i))
    }

    if context is some(later) { context = later.before(tokens[start], tokens[..start]) }
    if start > 0 and tokens[start - 1].end() == tokens[start].start { continue }

    proof pass_is_right(
      scanner,
      tokens,
      pieces,
      source.size,
      start,
      end,
      following,
      past_in(context),
    )

    run = tokens[start..end]
    trial.clear()
    for done, token in run {
      invariant trial.size == run[..done].sum(each => each.text.size)
      invariant trial + joined(pieces, start + done, end) == joined(pieces, start, end)

      trial.extend(token.text)
    }

    gap = trial.size
    trial.extend(following)

    if end < tokens.size and not starts_with_tokens(scanner, trial, run, context) {
      is_needed[end - 1] = true
      trial.insert(gap, separator_after(tokens[end - 1].kind))
    }

    trial.truncate(scanner.lookahead)
    swap(edit following, edit trial)
    end = start
  }

  is_needed
}

fn starts_with_tokens(scanner: Scanner, text: [u8], run: [Token], before: Context?) -> Bool {
  proved require scanner.suits(before, past_in(before))
  proved require every token in run { token.text.size > 0 }
  proved require run.sum(token => token.text.size) <= text.size
  claim never panics
  claim result == starts_with_run(scanner.syntax, text, run, past_in(before))

  var at = 0, context = before
  spec var past = past_in(before)
  for done, token in run {
    invariant starts_with_run(scanner.syntax, text, run, past_in(before))
      == starts_with_run(scanner.syntax, text[min(at, text.size)..], run[done..], past)

    if at >= text.size {
      panic("the text has all the tokens of the run, and none is empty")
    }

    proof only_patterns_look_back(scanner.syntax, text[at..], past_in(context), past)
    if not starts_with_token(scanner, text[at..], token, context) { return false }
    if context is some(earlier) { context = earlier.after(token) }
    spec past = past.after(token.kind, token.text.bytes)
    at += token.text.size
  }

  true
}

fn starts_with_token(scanner: Scanner, text: [u8], token: Token, context: Context?) -> Bool {
  require text.size > 0
  proved require scanner.suits(context, past_in(context))

  // It's what comes before a line break that makes it a token, so nothing after it can change that.
  if token.kind is :line_break { return true }

  // This fails if closing the gap has opened a string, a comment or a pattern that isn't closed, or
  // has made it unclear whether a pattern opens.
  lexeme = scanner.read(text, context) catch _ { return false }
  lexeme == Lexeme { kind: token.kind, size: token.text.size }
}
