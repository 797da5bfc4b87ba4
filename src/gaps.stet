// Decides which of the gaps between tokens have to stay open.
//
// Looking at two neighbors isn't enough: where "..." is an operator, either gap in ". . ." can be
// closed, but not both. How a token is read depends only on the text from there on, though. So the
// gaps are decided from last to first, each by trying the real scanner on the text that will really
// follow. Later decisions can't change that text, so they never make a closed gap unsafe or an open
// one needless.
import ./scanner { Lexeme, Scanner }
import ./token { Token, separator_after }

// Says for each token whether a separator has to follow it. Tokens that touch in the source form a
// run, which is never split.
pub fn find_needed(scanner: Scanner, tokens: [Token]) -> List<Bool> {
  claim result.size == tokens.size
  claim every i, needed in result {
    if needed {
      i + 1 < tokens.size and tokens[i].end() != tokens[i + 1].start
    }
  }

  var is_needed = List.filled(tokens.size, false)

  // The start of the compact text that comes after the current run, and the same with the run in
  // front. Keeping only as much as the scanner needs makes the whole search linear.
  var following = List<u8>(), trial = List<u8>()

  var end = tokens.size
  for start in reverse 0..tokens.size {
    if start > 0 and tokens[start - 1].end() == tokens[start].start { continue }

    run = tokens[start..end]
    trial.clear()
    for token in run { trial.extend(token.text) }
    gap = trial.size
    trial.extend(following)

    if end < tokens.size and not starts_with_tokens(scanner, trial, run) {
      is_needed[end - 1] = true
      trial.insert(gap, separator_after(tokens[end - 1].kind))
    }

    trial.truncate(scanner.lookahead)
    swap(edit following, edit trial)
    end = start
  }

  is_needed
}

fn starts_with_tokens(scanner: Scanner, text: [u8], run: [Token]) -> Bool {
  var at = 0
  for token in run {
    if at >= text.size {
      panic("the text has all the tokens of the run, and none is empty")
    }

    if not starts_with_token(scanner, text[at..], token) { return false }
    at += token.text.size
  }

  true
}

fn starts_with_token(scanner: Scanner, text: [u8], token: Token) -> Bool {
  require text.size > 0

  // It's what comes before a line break that makes it a token, so nothing after it can change that.
  if token.kind is :line_break { return true }

  // This fails if closing the gap has opened a string or a comment that runs past the text's end.
  lexeme = scanner.read(text) catch _ { return false }
  lexeme == Lexeme { kind: token.kind, size: token.text.size }
}
