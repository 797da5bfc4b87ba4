// Says how a Compact's text and map lay out the tokens. These rules look at the answer, and not at
// how it was found. They're a part of that module only because they're Compact's methods, so use
// none of its code here.
part of compact

// Where a token starts in the compact text. One past the last token, that's the end of the text.
pub spec fn Compact.start_of(self, index: Int) -> Int { @map.get(index)?.compact else @text.size }

// How many bytes lie between a token and the next.
pub spec fn Compact.gap_after(self, tokens: [Token], index: Int) -> Int {
  @start_of(index + 1) - @start_of(index) - (tokens.get(index)?.text.size else 0)
}

// The byte that comes straight after a token.
pub spec fn Compact.byte_after(self, tokens: [Token], index: Int) -> u8? {
  @text.bytes.get(@start_of(index) + (tokens.get(index)?.text.size else 0))
}

// The text is just these tokens, each followed by at most one space or line feed, and the map says
// where each one is and was.
pub spec fn Compact.holds(self, tokens: [Token]) -> Bool {
  @map.size == tokens.size
    and @original_end == (tokens.last()?.end() else 0)
    and every i, token in tokens {
      @map[i].original == token.start
        and appears_at(@text.bytes, token.text.bytes, @map[i].compact)
        and (@gap_after(tokens, i) == 0
          or (@gap_after(tokens, i) == 1 and @byte_after(tokens, i) is some(' ' | '\n')))
    }
}

// A separator stands only between two tokens that didn't touch in the original.
pub spec fn Compact.opens_no_gap(self, tokens: [Token]) -> Bool {
  every i, token in tokens {
    if @gap_after(tokens, i) > 0 { i + 1 < tokens.size and token.end() < tokens[i + 1].start }
  }
}

// A separator is a line feed just if it follows a line comment.
pub spec fn Compact.is_unwrapped(self, tokens: [Token]) -> Bool {
  every i, token in tokens {
    if @gap_after(tokens, i) > 0 {
      @byte_after(tokens, i) == if token.kind is :line_comment { '\n' } else { ' ' }
    }
  }
}

// A separator is a line feed after a line comment, and a space where a line break would matter. Any
// other is a space just if that leaves its line within the width.
pub spec fn Compact.is_wrapped(self, tokens: [Token], rules: LineBreaks, width: Int) -> Bool {
  every i, token in tokens {
    if @gap_after(tokens, i) > 0 {
      if token.kind is :line_comment {
        @byte_after(tokens, i) == '\n'
      } else if break_matters_after(tokens[..i + 1], rules) {
        @byte_after(tokens, i) == ' '
      } else {
        suits_width(@text.bytes, @start_of(i + 1) - 1, width)
      }
    }
  }
}

// The offsets of the spaces that could be line feeds, after the first `count` tokens.
pub spec fn Compact.wrappable(self, tokens: [Token], rules: LineBreaks, count: Int) -> List<Int> {
  require 0 <= count <= tokens.size
  decreases count

  if count == 0 { return [] }
  earlier = @wrappable(tokens, rules, count - 1)
  if @is_wrappable(tokens, rules, count - 1) {
    earlier + [@start_of(count - 1) + tokens[count - 1].text.size]
  } else {
    earlier
  }
}

pub spec fn Compact.is_wrappable(self, tokens: [Token], rules: LineBreaks, index: Int) -> Bool {
  require 0 <= index < tokens.size

  @byte_after(tokens, index) == ' ' and not break_matters_after(tokens[..index + 1], rules)
}
