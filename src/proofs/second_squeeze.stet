// A second squeeze keeps just the same separators. Its runs are longer, but each ends with the run
// that needed the separator the first time.
import ../spec/lines { compact_text, is_wrappable, wrappable_spaces }
import ../spec/scanning { Piece }
import ../spec/squeezing { unwrapped_from, is_separated, run_reads_back, touches_next }
import ../syntax { Syntax }
import ./same_tokens { moved }

pub proof fn compact_text_is_settled(syntax: Syntax, pieces: [Piece]) {
  claim compact_text(syntax, moved(syntax, pieces)) == compact_text(syntax, pieces)

  unwrapped_text_is_settled(syntax, pieces, 0)
  spaces_are_settled(syntax, pieces, pieces.size)
}

proof fn spaces_are_settled(syntax: Syntax, pieces: [Piece], count: Int) {
  require 0 <= count <= pieces.size
  decreases count
  claim wrappable_spaces(syntax, moved(syntax, pieces), count)
    == wrappable_spaces(syntax, pieces, count)

  if count == 0 { return }
  spaces_are_settled(syntax, pieces, count - 1)
  unwrapped_text_is_settled(syntax, pieces, 0)
}

pub proof fn unwrapped_text_is_settled(syntax: Syntax, pieces: [Piece], index: Int) {
  require 0 <= index <= pieces.size
  decreases pieces.size - index
  claim unwrapped_from(syntax, moved(syntax, pieces), index)
    == unwrapped_from(syntax, pieces, index)

  if index == pieces.size { return }
  unwrapped_text_is_settled(syntax, pieces, index + 1)

  // Where a gap was closed, the tokens now touch, so it stays closed.
  only_separators_part_runs(syntax, pieces, index)
  longer_run_asks_more(syntax, pieces, index, unwrapped_from(syntax, pieces, index + 1))
}

proof fn only_separators_part_runs(syntax: Syntax, pieces: [Piece], index: Int) {
  claim touches_next(moved(syntax, pieces), index)
    == (0 <= index < pieces.size - 1 and not is_separated(syntax, pieces, index))
}

proof fn longer_run_asks_more(syntax: Syntax, pieces: [Piece], index: Int, following: [u8]) {
  require 0 <= index < pieces.size
  decreases index
  claim if run_reads_back(syntax, moved(syntax, pieces), index, following) {
    run_reads_back(syntax, pieces, index, following)
  }

  if touches_next(pieces, index - 1) {
    longer_run_asks_more(syntax, pieces, index - 1, pieces[index].text + following)
  }
}
