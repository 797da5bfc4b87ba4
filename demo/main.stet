// Squeezes a query and a script, and traces a place in each compact text back to its original.
import squeeze { CommentForm, LineBreaks, NumberForm, Position, Squeezer, StringForm, Syntax }

// Without these prefixes, a column and its alias in `x 'ab'` would become the blob `x'ab'`.
const sql_strings = ["", "B", "b", "N", "n", "X", "x"].map(prefix => StringForm {
  open: "{prefix}'",
  close: "'",
  doubles_close: true,
  is_multiline: true,
})

// This is a part of standard SQL. A real database has more operators and prefixes to declare.
const sql = Syntax {
  operators: ["(", ")", ",", ".", ";", "+", "-", "*", "/", "=", "<", ">", "<=", ">=", "<>", "||"],
  numbers: [NumberForm { fraction: :any_point, exponent_marks: "eE" }],
  strings: sql_strings + [StringForm { open: `"`, close: `"`, doubles_close: true }],
  comments: [
    CommentForm { open: "--" },
    CommentForm { open: "/*", close: "*/", protected_by: ["+"] },  // This keeps optimizer hints.
  ],
  // Two strings with a line break between them are read as one.
  line_breaks: LineBreaks { after_strings: true },
}

const query = """
  -- Who has overpaid?
  SELECT /*+ INDEX(accounts) */ name || ' isn''t  due' , balance - -5
  FROM   accounts        /* all regions */
  WHERE  ( balance < 0 ) AND typo >= 1.5
  ORDER  BY name ;
  """

// As in Go, a line break ends a statement if the line's last token could end one.
const script_language = Syntax {
  operators: ["(", ")", "\{", "}", ",", ".", "...", "=", "==", "+", "++", "*", "/"],
  numbers: [NumberForm { fraction: :inner_point, group_separators: "_" }],
  strings: [StringForm { open: `"`, close: `"`, escape: '\\' }],
  comments: [CommentForm { open: "//", protected_by: ["!"] }],
  line_breaks: LineBreaks {
    after_words: true,
    after_numbers: true,
    after_strings: true,
    after: [")", "}", "++"],
  },
}

const script = """
  //! Free to copy.

  let total = price *      // This statement carries on.
      1_000 + ++ count

  show( "total:  " ,
        typo )
  """

fn show(title: Str, syntax: Syntax, source: Str) {
  compact = Squeezer.new(syntax).squeeze(source)
  Console.print("{title}, from {source.size} bytes to {compact.text.size}:\n\n{compact.text}\n")

  // Suppose that whoever received the compact text reported an error at this offset.
  offset = compact.text.bytes.find_bytes("typo") else panic("each sample has a typo")
  original = compact.original_offset(offset) else panic("the offset is in the compact text")
  position = Position.of(source, original) else panic("a token starts there")
  Console.print("The word at byte {offset} came from {position}.\n")
}

fn main() {
  show("A query", sql, query)
  show("A script", script_language, script)
}
