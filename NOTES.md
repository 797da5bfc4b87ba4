# Notes

## Open questions
There are none.

## Rules that must always hold
1. My compact text scans to exactly the tokens that I wrote, in the same order.
2. My strings, patterns and protected comments come through byte for byte.
3. No space is left that I could remove without changing the tokens.
4. A line break that matters is never lost, and none is made up.
5. Squeezing compact text again changes nothing.
6. A position in the compact text leads me back to the same place in my original.
7. Nothing that I wrote is dropped but whitespace and unprotected comments.
8. A line comment in a text that's accepted ends at LF, at CR LF or at the end of the text, and holds no U+0085, U+2028 or U+2029 after its opener.
9. Squeezing never makes a pattern out of other tokens, or other tokens out of a pattern.
10. For a given syntax, time grows linearly with the text, with a width or without, in every kind of build.
11. A line width only turns some spaces between tokens into line feeds. The size of the compact text, its map and every refusal of a text are the same as without one.
12. Whether a comment is protected never changes which words, numbers, operators, strings and patterns are read, or which texts are refused.
13. Finding a position for every token takes close to linear time, with the same answers as asking for each alone.

## Other rules
- Whitespace is a space, a tab, a line feed, a carriage return or a form feed.
- A character that the syntax doesn't declare is refused, and that includes a byte order mark and a no-break space.
- A lone carriage return between tokens is a line break. So is a line break inside a removed block comment.
- If any one of several gaps could stay open, the leftmost does, so `. . .` becomes `. ..`.
- Of several line breaks in a row, only the first matters. It's kept even at the end of the text.
- A protected comment doesn't change whether the next line break matters. A line break inside one stays there, and isn't a token of its own. For deciding whether a pattern may open, it counts just as it would if the comment were removed.
- A protected line comment keeps its trailing spaces. At the end of the text, no line feed follows it unless that line break matters.
- An escaped line break stays in its string, even if the string isn't multiline.
- With a line width, the spaces between tokens are taken from first to last. One becomes a line feed if its line would otherwise be longer than the width on reaching the next such space, the line's end or the text's end.
- A space stays where a line break would matter, and wrapping measures past it, so an earlier space may take the line feed. With the width 9, and line breaks that matter after `return`, `a return b` gives `a<LF>return b`.
- A line's length is in bytes, without its ending. A line ends at LF, at CR LF or at a lone CR, also inside a string or a protected comment.
- A line width below 1 is refused.
- A separator maps to the start of the gap that it replaced, and the end of the compact text to the end of the last token.
- A syntax is refused if an opener is declared twice, if a string's or a comment's opener is also an operator, if a string's closer starts with its escape, if a nesting comment's opener starts with its closer, or if an entry of `after` or `not_after` isn't one token or is in both lists.
- A marker is refused if its comment's opener, followed by the marker, starts with an operator, a word, a number or any opener that's longer than the comment's opener. That's so even if a longer comment form would protect the comment too. A marker that's hidden only when some further text follows it is accepted.
- A pattern form is refused if its opener or closer is empty, if a delimiter, its escape or a class character holds whitespace, if its closer starts with its escape or with the character that begins a class, if its escape is a class character, or if an entry of its lists isn't one token or is in two of them.
- An entry of any list is checked as if no pattern were declared, and never stands for a pattern. So listing the operator `||` says nothing about the empty pattern `||`.
- A pattern's opener beats a word or a number of the same length. Of two patterns' openers, the longer wins.
- Where a pattern is unclear and would lose, the text is read as if that form weren't declared. So with `//` comments and an operator `///`, `} /// a` has that operator.
- One character may both begin and end a class. A class may be empty, so `[]` is a whole one.
- A pattern's flags are the characters that may continue a word.
- A line comment's marker may hold U+0085, U+2028 or U+2029, though any text that uses it is refused.
- A number's digits, group separators and exponent marks are ASCII. No character may have two of those roles, or be the form's point as well.
