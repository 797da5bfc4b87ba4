// The tokens that a text scans to.

pub type Kind = word | operator

// `start` is the token's byte offset in the text that was scanned.
pub data Token { kind: Kind, text: Str, start: Size }

// Returns the offset just after the token.
pub fn Token.end(self) -> Int { @start + @text.size }
