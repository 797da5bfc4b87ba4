// Which line breaks matter.
import ./errors { InvalidSyntax }
import ./spec/scanning
import ./token { Kind }

// Says after which tokens a line break matters. By default, none does.
pub data LineBreaks {
  after_words: Bool = false,
  after_numbers: Bool = false,
  // This covers patterns too.
  after_strings: Bool = false,
  after_operators: Bool = false,
  // Particular tokens, such as ")" or "return". These two lists override the settings above.
  after: List<Text> = [],
  not_after: List<Text> = [],
}

internal spec fn LineBreaks.is_valid(self) -> Bool {
  every entry in @after { not @not_after.has(entry) }
}

internal fn LineBreaks.check(self) {
  claim succeeds == @is_valid()

  if @after.first_where(text => @not_after.has(text)) is some(value) {
    fail InvalidSyntax { part: "token before a line break", value, problem: :ambiguous }
  }
}

// Says whether a line break matters after a token, given whether one did before it. A comment
// doesn't change that, and of several line breaks in a row only the first matters.
internal fn LineBreaks.matters_after(self, kind: Kind, text: Str, mattered_before: Bool) -> Bool {
  proved require @is_valid()
  claim result == scanning.matters_after(self, kind, text.bytes, mattered_before)

  by_kind = match kind {
    :line_comment | :block_comment => return mattered_before
    :line_break => return false
    // The lists can't name a pattern, though one may be spelled like an operator that they do name.
    :pattern => return @after_strings
    :word => @after_words
    :number => @after_numbers
    :string => @after_strings
    :operator => @after_operators
  }

  if by_kind { not @not_after.has(text) } else { @after.has(text) }
}
