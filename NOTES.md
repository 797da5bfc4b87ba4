# Notes

## Open questions
- **Is a lone carriage return a line break?** The spec doesn't say. Here it is, as in JavaScript, Python and Postgres, so it also ends a line comment. In Go it's neither.
- **Does a line break inside a removed block comment count?** Here it does, as in Go and JavaScript. Under C's preprocessor it wouldn't.
- **What becomes of a character that the syntax doesn't declare?** The text is refused, since nobody can tell whether closing a gap beside that character is safe.

## Rules that must always hold
1. My compact text scans to exactly the tokens that I wrote, in the same order.
2. My strings and protected comments come through byte for byte.
3. No space is left that I could remove without changing the tokens.
4. A line break that matters is never lost, and none is made up.
5. Squeezing compact text again changes nothing.
6. A position in the compact text leads me back to the same place in my original.
