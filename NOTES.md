# Notes

## Rules that must always hold
1. My compact text scans to exactly the tokens that I wrote, in the same order, with my strings, patterns and protected comments byte for byte. So squeezing never makes a pattern out of other tokens, or other tokens out of a pattern, and it never loses or makes up a line break that matters.
2. No space is left that I could remove without changing the tokens.
3. Squeezing compact text again changes nothing.
4. A position in the compact text leads me back to the same place in my original.
5. Nothing that I wrote is dropped but whitespace and unprotected comments.
6. A line comment in a text that's accepted ends at LF, at CR LF or at the end of the text, and holds no U+0085, U+2028 or U+2029 after its opener.
7. A line width only turns some spaces between tokens into line feeds. The size of the compact text, its map and every refusal of a text are the same as without one.
8. Whether a comment is protected never changes which words, numbers, operators, strings and patterns are read, or which texts are refused.
9. For a given syntax, time grows linearly with the text, with a width or without, in every kind of build. Finding a position for every token takes close to linear time too, with the same answers as asking for each alone.

## Other rules
- If any one of several gaps could stay open, the leftmost does, so `. . .` becomes `. ..`.
- Of several line breaks in a row, only the first matters. It's kept even at the end of the text.
- A protected comment doesn't change whether the next line break matters.
- A protected line comment keeps its trailing spaces.
- An escaped line break stays in its string, even if the string isn't multiline.
- One character may both begin and end a pattern's class. A class may be empty, so `[]` is a whole one.
- An entry of any list of tokens is checked as if no pattern were declared, and never stands for a pattern. So listing the operator `||` says nothing about the empty pattern `||`.
- A syntax is refused if an opener is declared twice, if a string's or a comment's opener is also an operator, if a string's closer starts with its escape, or if a nesting comment's opener starts with its closer.
- An entry of `after`, `not_after` or `unclear_after` is refused if it isn't one token, or if it's in two lists of `line_breaks` or of one pattern form.
- A pattern form is refused if its escape or a class character is whitespace, if its closer starts with its escape or with the character that begins a class, or if its escape is a class character.
- A number's digits, group separators and exponent marks are ASCII. No character may have two of those roles, or be the form's point as well.
- A syntax with several mistakes is refused for the first of these: a fault in an operator or in one form, an opener with two meanings, an entry in both lists of `line_breaks`, a marker that a comment's opener hides, the width, an entry that isn't one token, and a marker that anything else hides.
