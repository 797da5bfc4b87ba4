# Reviews

## 2027-01-08, at 92a7132

**No bug found.** `<LF>` stands for a line feed.

### What I tried
All of it went through a new program that added the package with `stet add`.
- **A separate scanner and wrapper,** in Python, on 278,000 random texts under 5,500 random syntaxes. They had ties between forms, delimiters outside ASCII, every line ending, and widths from 1 to the largest Int. The tokens, refusals, lines, columns, wrapping and every offset of the map agreed, and no whitespace could be removed.
- **Real readers.** 3,000 files of Go's library (31 MB) had the same tokens under Go's own scanner, with no width and with 1 and 80. 20,000 random queries gave the same rows in SQLite, with no width and with 8.
- **Time.** Thirteen awkward shapes of text, such as a huge string before a long row of comments, grew linearly, with and without a width. README.md's 66 MB took 1.9 s and 1.1 GB, as it says, and its first example prints what it shows.

### For the owner to decide
Each of these follows README.md or NOTES.md, but could hurt a user, and none gives an error. In 1 to 4, the syntax is like JavaScript's, with `'` strings, `//` and `/*` comments protected by `!`, and README.md's pattern form.

1. **A misread slash can damage a string too.** With `return` in `after`, `a.return / 2 + '/  x  /' + 1 // it's` gives `a.return/ 2 + '/ x/' + 1 // it's`. So `i++ / 2` is also at risk, unless `++` is in `not_after`, and README.md's example leaves it out. The other way round, `if (a) /b + c/` gives `if(a)/b+c/`, as README.md warns.
2. **Protecting a comment can damage the pattern after it.** Let line breaks matter after words and strings, with `opens_after_line_break`. Then `a /*<LF>*/ / b + c /<LF>d` gives `a<LF>/ b + c /<LF>d`. But `a /*!<LF>*/ / b + c /<LF>d` gives `a/*!<LF>*//b+c/d`, which has lost the pattern's spaces and the line break after it. Should a line break inside a protected comment let a pattern open?
3. **A width can add a line break that the real reader cares about.** If `line_breaks` is left at its default, `return x` with the width 6 gives `return<LF>x`, which in JavaScript returns nothing. With `after_words` that's safe, but then `let alpha beta gamma delta` stays on one line with the width 10. That's the open question in NOTES.md.
4. **What a syntax doesn't describe is changed.** With backtick strings, `` `${ f(`a + b`) }` `` loses the spaces of its inner string. Without `--` declared, `a - -b` gives `a--b`. A line comment that ends in `\` doesn't carry on as it does in C, so `a // x \<LF>b<LF>c` gives `a b c`. README.md warns of the first two only.
5. **A marker that an operator or a word hides is accepted,** though one that a longer comment opener hides is refused. With `#` comments protected by `!` and the operators `#!` and `,`, `#! keep , this<LF>a` gives `#!keep,this a`. With `REM` comments protected by `_KEEP`, `REM_KEEP a , b<LF>c` gives `REM_KEEP a,b c`. Should those syntaxes be refused too?
6. **A protected comment inside an unprotected one goes with it.** Where comments nest, `a /* x /*! keep */ */ b` gives `a b`.
7. **A line and column for every token takes quadratic time,** since each `Position.of` reads from the start of the text, which README.md doesn't say. Calling it for all of `compact.map` took 0.7 s for 64 KB, and 3 s for 128 KB. At that rate, 1 MB would take three minutes.

## 2027-01-08, at cf69804

**One bug found.** I looked where the review above didn't.

### Bug: with a width, time is quadratic in a program that's built as JavaScript
**Input.** In a new program that adds the package, run this with `stet run src/main.stet --js`:

```stet
import text/squeeze { Squeezer, Syntax }

fn main() {
  squeezer = Squeezer.new(Syntax { operators: [",", "=", ";"], line_width: 80 })
  compact = squeezer.squeeze("select a , b from t where a = c ;\n".repeat(200_000))
  Console.print("{compact.text.size}")
}
```

**The right answer** takes about a second, as it does with no width. The ticket says that with a width "time stays linear", and so do README.md and rule 10 in NOTES.md. None of them leaves out JavaScript, which is one of the targets that a Stet program can be built for.

**What it did.** It took 146 s in one run and over three minutes in another. Each doubling of the text takes four times as long:

| Text | JavaScript, width 80 | JavaScript, no width | Wasm, width 80 | Native, width 80 |
|-|-|-|-|-|
| 0.85 MB | 2.6 s | 0.14 s | | |
| 1.7 MB | 9 s | 0.2 s | | |
| 3.4 MB | 35 s | 0.4 s | | |
| 6.8 MB | 146 s | 0.8 s | 0.5 s | 0.2 s |

A release build is no better, at 47 s for 3.4 MB. The project's own test "a long text that's wrapped at every space, at some or at none" also runs out of time under `stet test --js`, which the gate doesn't run.

### What else I tried
- **Other targets.** All 192 tests pass as Wasm, and no other test fails as JavaScript. On 90,000 random texts under 3,000 random syntaxes, JavaScript gave the same texts, maps and errors as a native build.
- **Which syntaxes are refused.** A Python model of the rules in README.md and NOTES.md agreed with `Squeezer.new` on 200,000 random declarations, of which 45,000 were valid.
- **Unicode words and positions.** Inside a word, each character that Unicode 14 assigns was accepted or refused as Python's tables predict. `Position.of` was right at every offset of 56,000 short texts, with every line ending and characters of one to four bytes.
- **Speed with no width** is within 4% of what it was before the ticket, on 13.5 MB.
- **One `Squeezer` as a constant,** shared by 64 jobs of `tasks.map`, gave the same texts as calls made one by one.

### For the owner to decide
These carry on from the seven above. Squeezing gives no error in any of them.

8. **A protected comment can lose its own line.** If the line break before it doesn't matter, it's joined to the code above. Under a syntax like Go's, with `//` protected by `go:`, `var (<LF>//go:embed a.txt<LF>a string<LF>)` gives `var(//go:embed a.txt<LF>a string<LF>)`. Go compiles the first, and refuses the second for a "misplaced compiler directive". README.md doesn't warn of this.
9. **A protected line comment at the end loses its line feed,** as NOTES.md says. With `--` protected by `!`, `a ; --! keep<LF>` gives `a;--! keep`. So if two compact scripts are joined, the second one's first line, which may be all of it, becomes part of that comment. The originals could be joined safely.
10. **The demo's SQL doesn't nest its comments,** though standard SQL does, and people will copy it. `SELECT 1 /* a /* b */ -- c */ + 1` gives `SELECT 1`, which has lost the `+ 1` for a database that nests them. SQLite doesn't, so either choice needs a warning.
11. **C reads on past a hexadecimal number that ends in `E`.** With the usual form for those, `int x = 0xFE + 1 ;` gives `int x=0xFE+1;`. gcc compiles the first, and refuses the second for the suffix `+1`.
