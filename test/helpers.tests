import squeeze {
  CommentForm, Kind, NumberForm, PatternForm, ScanError, Squeezer, StringForm, Syntax,
}

// A small query language, in which no line break matters.
pub const queries = Syntax {
  operators: ["+", "=", ";", "(", ")"],
  numbers: [NumberForm {}],
  strings: [StringForm { open: "'", close: "'", is_multiline: true }],
  comments: [
    CommentForm { open: "--", protected_by: ["!"] },
    CommentForm { open: "/*", close: "*/" },
  ],
}

pub const slashes = PatternForm {
  open: "/",
  close: "/",
  escape: '\\',
  class: ('[', ']'),
  takes_flags: true,
  after: ["return"],
  not_after: [")"],
  unclear_after: ["}"],
}

// A small script language with patterns, in which no line break matters.
pub const scripts = Syntax {
  operators: ["(", ")", "\{", "}", ",", ".", ";", "=", "+", "*", "/", "/="],
  numbers: [NumberForm {}],
  strings: [StringForm { open: "'", close: "'" }],
  comments: [
    CommentForm { open: "//" },
    CommentForm { open: "/*", close: "*/", protected_by: ["!"] },
  ],
  patterns: [slashes],
}

pub fn with_pattern(form: PatternForm) -> Syntax { Syntax { ..scripts, patterns: [form] } }

pub fn squeezed(syntax: Syntax, source: Str) -> Text { Squeezer.new(syntax).squeeze(source).text }

pub fn texts(syntax: Syntax, source: Str) -> List<Text> {
  Squeezer.new(syntax).scan(source).map(token => copy token.text)
}

pub fn kinds(syntax: Syntax, source: Str) -> List<Kind> {
  Squeezer.new(syntax).scan(source).map(token => token.kind)
}

// Returns the message with which a syntax is refused, or none if it's accepted.
pub fn refusal(syntax: Syntax) -> Text? {
  _ = Squeezer.new(syntax) catch error { return "{error}" }
  none
}

pub fn scan_error(syntax: Syntax, source: Str) -> ScanError? {
  _ = squeezed(syntax, source) catch ScanError(error) { return error }
  none
}
