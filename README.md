# squeeze

This Stet package makes queries, expressions and small scripts shorter before they're stored or sent, by removing their whitespace and comments. You declare the notation's tokens, and it keeps a separator only where they would otherwise read differently. It returns the compact text with a map to the original positions.

Add it to your program with `stet add PATH/TO/squeeze text/squeeze`. Then put this in src/main.stet, and run it with `stet run`:

```stet
import text/squeeze { CommentForm, Squeezer, Syntax }

fn main() {
  squeezer = Squeezer.new(Syntax { operators: [",", "-"], comments: [CommentForm { open: "--" }] })
  compact = squeezer.squeeze("select a , b - -c  -- why?\n  from t")
  Console.print(compact.text)
}
```

That prints:

```text
select a,b- -c from t
```

The space between the minus signs stays, since without it they would open a comment. It's proved that the compact text has the same tokens as the original, and that no remaining space could go. [How far you can rely on it](#how-far-you-can-rely-on-it) says what else is proved, and what's only tested. The package knows only what you declare, so read the [limits](#limits) before you use it on a real language.

## Declaring a syntax

| Field of `Syntax` | What it declares |
|-|-|
| `operators` | Every fixed token, including punctuation. |
| `words` | A `WordForm`: the characters that may come `first` and in the `rest`, and whether it `allows_unicode`. By default, a word is a C identifier. The constants `letters` and `digits` help to write the lists. |
| `numbers` | Each `NumberForm`: its `prefix`, `digits`, `group_separators`, `fraction` and `exponent_marks`. A number takes the word characters after it, as in `10px`, so `1 from` keeps its space. With `takes_suffix: false`, `2 x` becomes `2x`. |
| `strings` | Each `StringForm`: its `open`, `close` and `escape`, whether it `doubles_close` as in `'it''s'`, and whether it `is_multiline`. |
| `comments` | Each `CommentForm`: its `open`, its `close`, whether it `nests`, and the markers that it's `protected_by`. See [Comments](#comments). |
| `line_breaks` | After which tokens a line break matters: `after_words`, `after_numbers`, `after_strings` and `after_operators`, with the lists `after` and `not_after` for particular tokens. `after_strings` covers patterns too. |
| `patterns` | Each `PatternForm`, such as a regular expression: its `open`, `close` and `escape`, the two characters that begin and end a `class`, whether it `takes_flags`, and where it may open. See [Patterns](#patterns). |
| `line_width` | The length in bytes past which a line is wrapped, if it can be. By default there's none. See [Wrapping long lines](#wrapping-long-lines). |

At each place the longest match wins, and a string, a comment or a pattern competes with just its opener. In a tie, an opener or an operator beats a number, which beats a word. Case always matters.

Whitespace is a space, a tab, a line feed (LF), a carriage return (CR) or a form feed, and no operator, delimiter or list of characters can contain any. A line ends at LF, at CR LF or at a CR by itself, and nowhere else. So a lone CR between tokens is a line break, and so is a line break inside a block comment that's removed.

Outside strings, patterns and comments, a character that the syntax doesn't declare is refused, and that includes a no-break space and a byte order mark. To keep the mark, declare `"\u{feff}"` as an operator.

## A larger example

This program declares a small script language, with numbers, strings, comments, line breaks that matter and regular expressions. It also traces a byte of the compact text back to the original.

```stet
import text/squeeze { CommentForm, LineBreaks, NumberForm, PatternForm, Position, Squeezer, StringForm, Syntax }

fn main() {
  squeezer = Squeezer.new(Syntax {
    operators: ["=", "+", "++", "/", "*", ",", "(", ")", "\{", "}"],
    numbers: [NumberForm { fraction: :inner_point }],
    strings: [StringForm { open: "'", close: "'", escape: '\\' }],
    comments: [CommentForm { open: "/*", close: "*/", protected_by: ["!"] }],
    line_breaks: LineBreaks {
      after_words: true,
      after_numbers: true,
      after_strings: true,
      after: [")"],
    },
    patterns: [
      PatternForm {
        open: "/",
        close: "/",
        escape: '\\',
        class: ('[', ']'),
        takes_flags: true,
        after: ["return"],
        not_after: [")", "++"],
        unclear_after: ["}"],
      },
    ],
  })

  source = "let x = 1.5 +\n  ++ y  /* why? */\n\nsay ( 'a  b' , / c /g , x / 2 )"
  compact = squeezer.squeeze(source)
  Console.print(compact.text)

  if compact.original_offset(19) is some(offset) and Position.of(source, offset) is some(position) {
    Console.print("byte 19 was at {position}")
  }
}
```

That prints:

```text
let x=1.5+ ++y
say('a  b',/ c /g,x/2)
byte 19 was at line 4, column 7
```

demo/main.stet declares a part of standard SQL and a small script language. Build it with `stet build demo/main.stet -o tmp/demo`, and run `tmp/demo`.

## Comments

A comment runs from its `open` to its `close`. A form with no `close` is a line comment, which runs to the end of its line. If a form `nests`, each opener inside a comment needs a closer of its own, so only a form with a `close` can nest.

Comments are removed, unless they're protected. A comment is protected if its body starts with one of the markers in `protected_by`, and it's then kept as a token. `Squeezer.new` refuses a marker that could never protect its comment:

- A marker can't contain its form's whole closer, and a line comment's can't contain LF or CR.
- The opener and the marker together can't start with an operator, a word, a number or an opener of any kind that's longer than the comment's opener, since that would win. That's so even if a longer comment form would protect the comment too.

If only some further text would make a longer match, as the operator `#!x` does after `#!`, the marker is accepted, and that text isn't a comment.

Readers disagree on where some line comments end: SQLite reads on past a lone CR, and JavaScript stops at U+2028. So a text is refused with `unclear_comment_end`, at the start of the comment, if a line comment runs up to a CR with no LF straight after it, or holds U+0085, U+2028 or U+2029 after its opener. That goes for protected comments too, and at the very end of the text. A marker may hold one of those three characters, but a text whose line comment uses it is refused. Strings, patterns and block comments aren't affected.

## Patterns

A pattern, with its delimiters and flags, is one token of the kind `pattern`. The [larger example](#a-larger-example) declares one between slashes. Its escape makes the next character ordinary, in a class too. In a class the closer is ordinary, and classes don't nest. Its flags come straight after the closer, and are any characters that may continue a word. If LF or CR, even an escaped one, or the end of the text comes before the closer, the text is refused with `unclosed_pattern`, at the opener.

A pattern's opener may also be an operator, so the token before decides, passing over line breaks and all comments. A pattern may open where there's no such token, or after an operator. It may not after a word, a number, a string or a pattern. These fields override that:

| Field of `PatternForm` | What it declares |
|-|-|
| `after` | Tokens that it may open after, such as `return`. |
| `not_after` | Tokens that it may not open after. List each operator that can end an operand, such as `)` and `++`. |
| `unclear_after` | Tokens after which it's unclear, such as `}`. If the pattern would win there, the text is refused with `unclear_pattern`, at the opener. |
| `opens_after_line_break` | Whether it may open after any line break that matters, whatever the lists say. One inside a protected comment counts just as it would if the comment were removed. This is for notations with a statement on each line, and is off by default. |

Where a pattern may open and its opener comes next, no operator competes, not even a longer one such as `/=`. Anything else that's longer than the opener still wins, so `//` opens a comment, and of two patterns' openers the longer wins. Where it may not open, or is unclear and would lose, the form plays no part.

## Wrapping long lines

With a `line_width`, some of the spaces that remain between tokens become line feeds. The size of the compact text, its map and every refusal stay the same. Under `Syntax { operators: [",", "="], line_width: 14 }`, the text `select a , b from t where a = c` becomes:

```
select a,b
from t where
a=c
```

The spaces are taken from first to last. One becomes a line feed if its line would otherwise be longer than the width on reaching the next such space, the line's end or the text's end. A line of exactly the width fits. Its length is in bytes, without its ending, and it may also end inside a string or a protected comment.

A space stays where a line break would matter, since a line feed there would be a new token. Wrapping measures past such a space, so an earlier one may take the line feed. With the width 9, and line breaks that matter after `return`, `a return b` is wrapped after `a`.

## Lines and columns

Offsets count bytes from 0. Lines and columns count from 1, and columns count characters, meaning Unicode code points.

`Position.of` reads from the start of the text each time, which suits one offset. For many, make a `Locator`. It reads the text once, and then gives the same answers for any offsets in any order, each in a time that doesn't grow with the text or its lines:

```stet
import text/squeeze { Locator, Squeezer, Syntax }

fn main() {
  source = "a ,\n  b"
  compact = Squeezer.new(Syntax { operators: [","] }).squeeze(source)

  locator = Locator.new(source)
  for mapping in compact.map {
    position = locator.position(mapping.original) else panic("a token starts there")
    Console.print("byte {mapping.compact} was at {position}")
  }
}
```

That prints:

```text
byte 0 was at line 1, column 1
byte 1 was at line 1, column 3
byte 2 was at line 2, column 3
```

## Calls

| Call | What it does |
|-|-|
| `Squeezer.new(syntax)` | Prepares a syntax for any number of texts. It fails with `InvalidSyntax` if, for example, an operator or a delimiter is empty, contains whitespace or is ambiguous, if the line width is below 1, or if a comment's marker or `nests` breaks a rule under [Comments](#comments). NOTES.md has the other rules. |
| `squeezer.squeeze(source)` | Returns a `Compact`. It fails with a `ScanError`, which has a position, at an undeclared character, an unclosed string, comment or pattern, a line comment whose end is unclear, or where it's unclear whether a pattern opens. |
| `squeezer.scan(source)` | Returns the tokens, including protected comments and the line breaks that matter. |
| `compact.text`, `compact.map` | The compact text, and each token's byte offset in both texts. |
| `compact.original_offset(offset)` | Converts any byte offset in the compact text to one in the original. The end of the text gives `compact.original_end`, where the last token ended. |
| `Position.of(text, offset)` | Finds an offset's line and column, by reading from the start of the text each time. There's none outside the text or inside a character. |
| `Locator.new(text)` | Reads a text once, to find any number of positions in it. It borrows the text, and takes about three quarters as much memory again. |
| `locator.position(offset)` | Gives the same answer as `Position.of`, without reading the text again. |

For a given syntax, time and memory grow linearly with the text. A million copies of the [larger example](#a-larger-example)'s `source`, each followed by a line feed, make 66 MB. Squeezing them under that example's syntax took about two seconds in a native build, and about 55 bytes for each token.

## Limits

The package follows your declaration, and can't know how the text's real reader differs from it. **Each of these can change what a text means, or leave it unfit for its reader, with no error.** `<LF>` stands for a line feed.

**Tokens and spaces**
- A token that isn't declared can be made by closing a gap. If `--` isn't declared, `a - -b` becomes `a--b`, and the same goes for string prefixes such as `x'`. So declare every token that the real reader knows, even if you never write it.
- A syntax can't describe significant indentation, here-documents, or strings nested in an interpolation. That's because only a pattern's opener is read differently from place to place, and no delimiter can contain whitespace.
- A space can't be declared to matter, so CSS's `div .a :hover` becomes `div.a:hover`.
- `0xFE + 1` becomes `0xFE+1`, which C reads as one malformed number.
- A lone CR between tokens is always a line break, though Go takes it for a space.

**Comments**
- A comment's opener can't require a space after it, so MySQL's `SELECT 5--3` becomes `SELECT 5`.
- A line comment doesn't carry on after `\`, as it does in C. So `a // x \<LF>b` becomes `a b`, where C would read only `a`.
- A line break inside a removed block comment is always a line break, though C's directives carry on past such a comment.
- A protected comment may be joined to the line above, if the line break before it doesn't matter. So `var (<LF>//go:embed a` can become `var(//go:embed a`, which Go refuses.
- A protected comment inside an unprotected one is removed with it.
- A protected line comment at the end of the text has no line feed after it, unless that line break matters. So join compact texts with a line feed, or the start of one may become part of a comment.

**Patterns**
- A pattern that isn't declared loses its spaces, as when `/a + b/` becomes `/a+b/`.
- One token can't always settle whether a pattern opens. If patterns may not open after `)`, then the one in `if (a) /b + c/` is read as division, and loses its spaces. To have such a text refused, list `)` in `unclear_after`, though that refuses `(a) / 2` as well.
- The other way round, a division that's taken for a pattern's opener can cost a later string its spaces.

**Wrapping**
- If the real reader cares about a line break that `line_breaks` doesn't declare, wrapping may put one there.
- A line may still be longer than the width. No gap is opened and no token is split, so a long list with only commas between its items stays on one line. With `after_words`, `let x` is never split either.

**The examples**
- The examples aren't whole languages. The demo's SQL comments don't nest, though standard SQL's do, and the [larger example](#a-larger-example) turns `i++<LF>j` into `i++j`.

## How far you can rely on it

**These rules are proved** for every syntax that `Squeezer.new` accepts, and for every text. Here the tokens include protected comments and the line breaks that matter.
- The compact text scans to exactly the same tokens as the original. Strings, patterns and protected comments come through byte for byte, and squeezing never makes a pattern out of other tokens, or other tokens out of a pattern.
- A pattern is read only where one may open, and there its opener is never taken for an operator. No pattern holds LF or CR.
- Nothing is dropped but whitespace and whole, unprotected comments.
- No line break that matters is lost, and none is made up. Each is written as one line feed. A line break inside a string or a protected comment stays as it was, and isn't a token of its own.
- Whichever comments are protected, the same words, numbers, operators, strings and patterns are read in the same places, and every refusal of a text is the same.
- If you remove any one space, line break or other byte of whitespace from the compact text, it has different tokens or doesn't scan.
- Squeezing the compact text again succeeds, and gives the same text.
- Between two tokens there's at most one separator. It's a line feed after a protected line comment or where a line was wrapped, and otherwise a space. Tokens that touched still touch, and the text never gets longer.
- A width only turns some spaces between tokens into line feeds, as [Wrapping long lines](#wrapping-long-lines) says. The size of the compact text, its map and every refusal are the same as without one.
- A line that's longer than the width has no space between tokens, except where a line break would matter. Wrapping never makes two lines that would fit as one.
- An offset in any token maps to the same place in that token in the original. A separator, or the end of the text, maps to just after the token before it. A line feed that stands for CR LF maps to the CR, and if it ends the compact text, that end maps to just after the LF.
- In a text that's accepted, each line comment ends at LF, at CR LF or at the end of the text, and holds no U+0085, U+2028 or U+2029 after its opener.
- Scanning and squeezing refuse a text only where no declared token starts, at an unclosed string, comment or pattern, at a line comment whose end is unclear, or where a pattern would win and it's unclear whether it may open. Both report the first such problem and its offset.
- A `Locator` gives the same answer as `Position.of` for every offset.
- Each call under [Calls](#calls) always ends, and never panics, given enough memory.

**The proofs are about the tokens that your declaration finds.** They can't know whether the text's real reader finds the same ones, which is why there are [limits](#limits).

What a declaration means, such as what makes a number, protects a comment, lets a pattern open or wraps a line, is defined in src/spec/. The code is proved to follow that definition, so a mistake that's in both would get past the proofs. They also trust Stet's Unicode tables.

**These are only tested:**
- The definition in src/spec/ matches this page. The package is compared with a separate, plain scanner and wrapper, on all short texts over a few troublesome alphabets and on random texts under random syntaxes. Unicode's kinds of word character are tested by examples.
- `Squeezer.new` accepts and refuses the right syntaxes, with the right errors, and each form has the right defaults.
- Lines and columns are counted as this page says, and errors are worded as they should be.
- The three programs on this page print what it shows. `stet test --scripts` runs them.
- Squeezing a long text, or finding positions all over it with a `Locator`, doesn't take quadratic time, as native code, JavaScript or Wasm.

No rule rests on a check at run time. The claims are in squeeze.stet, src/compact.stet and src/locator.stet, and the lemmas behind them are in src/proofs/. `stet prove` proves them, and `sh slow/new_user.sh` does so from a new program.
