# Reviews

## 2027-01-08, at 92a7132

**No bug found.** `<LF>` stands for a line feed.

### What I tried
All of it went through a new program that added the package with `stet add`.
- **A separate scanner and wrapper,** in Python, on 278,000 random texts under 5,500 random syntaxes. They had ties between forms, delimiters outside ASCII, every line ending, and widths from 1 to the largest Int. The tokens, refusals, lines, columns, wrapping and every offset of the map agreed, and no whitespace could be removed.
- **Real readers.** 3,000 files of Go's library (31 MB) had the same tokens under Go's own scanner, with no width and with 1 and 80. 20,000 random queries gave the same rows in SQLite, with no width and with 8.
- **Time.** Thirteen awkward shapes of text, such as a huge string before a long row of comments, grew linearly, with and without a width. README.md's 66 MB took 1.9 s and 1.1 GB, as it says, and its first example prints what it shows.

### For the owner to decide
Each of these follows README.md or NOTES.md, but could hurt a user, and none gives an error. In 1 to 4, the syntax is like JavaScript's, with `'` strings, `//` and `/*` comments protected by `!`, and README.md's pattern form.

1. **A misread slash can damage a string too.** With `return` in `after`, `a.return / 2 + '/  x  /' + 1 // it's` gives `a.return/ 2 + '/ x/' + 1 // it's`. So `i++ / 2` is also at risk, unless `++` is in `not_after`, and README.md's example leaves it out. The other way round, `if (a) /b + c/` gives `if(a)/b+c/`, as README.md warns.
2. **Protecting a comment can damage the pattern after it.** Let line breaks matter after words and strings, with `opens_after_line_break`. Then `a /*<LF>*/ / b + c /<LF>d` gives `a<LF>/ b + c /<LF>d`. But `a /*!<LF>*/ / b + c /<LF>d` gives `a/*!<LF>*//b+c/d`, which has lost the pattern's spaces and the line break after it. Should a line break inside a protected comment let a pattern open?
3. **A width can add a line break that the real reader cares about.** If `line_breaks` is left at its default, `return x` with the width 6 gives `return<LF>x`, which in JavaScript returns nothing. With `after_words` that's safe, but then `let alpha beta gamma delta` stays on one line with the width 10. That's the open question in NOTES.md.
4. **What a syntax doesn't describe is changed.** With backtick strings, `` `${ f(`a + b`) }` `` loses the spaces of its inner string. Without `--` declared, `a - -b` gives `a--b`. A line comment that ends in `\` doesn't carry on as it does in C, so `a // x \<LF>b<LF>c` gives `a b c`. README.md warns of the first two only.
5. **A marker that an operator or a word hides is accepted,** though one that a longer comment opener hides is refused. With `#` comments protected by `!` and the operators `#!` and `,`, `#! keep , this<LF>a` gives `#!keep,this a`. With `REM` comments protected by `_KEEP`, `REM_KEEP a , b<LF>c` gives `REM_KEEP a,b c`. Should those syntaxes be refused too?
6. **A protected comment inside an unprotected one goes with it.** Where comments nest, `a /* x /*! keep */ */ b` gives `a b`.
7. **A line and column for every token takes quadratic time,** since each `Position.of` reads from the start of the text, which README.md doesn't say. Calling it for all of `compact.map` took 0.7 s for 64 KB, and 3 s for 128 KB. At that rate, 1 MB would take three minutes.
