// Decides whether a syntax is accepted. Each form checks its own fields, and whatever concerns
// several declarations is checked here.
import ./errors { InvalidSyntax, SyntaxProblem, check_required }
import ./rule { Rule, list_rules, literal_size }
import ./rule_index { RuleIndex }
import ./spec/lexemes { rules_of }
import ./syntax { Syntax }

// Returns the index of the syntax's rules, which has to be built here to check the lists.
//
// A syntax with several mistakes is refused for the first one in this order. Callers see which that
// is, so keep the order, and add any new check at the end.
pub fn check_and_index(syntax: Syntax) -> RuleIndex fails InvalidSyntax {
  claim if succeeds { syntax.is_valid() and result.rules == rules_of(syntax) }

  check_forms(syntax)
  check_openers(syntax)
  syntax.line_breaks.check()

  rules = list_rules(syntax)
  hidden_markers = find_hidden_markers(syntax, rules)
  if hidden_markers.first_where(error => error.problem == :hidden) is some(error) { fail error }

  check_width(syntax)
  index = RuleIndex.new(rules)
  check_lists(syntax, index)

  // Any that's left is hidden by a token.
  if hidden_markers.first() is some(error) { fail error }
  index
}

fn check_forms(syntax: Syntax) {
  claim if succeeds { syntax.has_valid_forms() }

  for operator in syntax.operators { check_required("operator", operator) }
  syntax.words.check()
  for form in syntax.numbers { form.check() }
  for form in syntax.strings { form.check() }
  for form in syntax.comments { form.check() }
  for form in syntax.patterns { form.check() }
}

// If the same text had two meanings, one of them would be silently ignored. Only a pattern's opener
// may also be an operator, since the token before tells those apart.
fn check_openers(syntax: Syntax) {
  openers = syntax.strings.map(form => form.open) + syntax.comments.map(form => form.open)
  check_new(openers, Set.of(syntax.operators))
  check_new(syntax.patterns.map(form => form.open), Set.of(openers))
}

fn check_new(openers: [Text], take declared: Set<Text>) {
  for opener in openers {
    if declared.has(opener) {
      fail InvalidSyntax { part: "opener", value: opener, problem: :ambiguous }
    }

    declared.add(opener)
  }
}

// A marker is hidden if its comment would start with a longer match than the opener. That match
// would win, and so the marker would protect nothing.
fn find_hidden_markers(syntax: Syntax, rules: [Rule]) -> List<InvalidSyntax> {
  var found = List<InvalidSyntax>()
  for form in syntax.comments {
    for marker in form.protected_by {
      if marker_problem(syntax, rules, form.open, marker) is some(problem) {
        found.push(InvalidSyntax { part: "comment marker", value: marker, problem })
      }
    }
  }

  found
}

// If a comment's opener and a token both hide the marker, it's the opener that counts.
fn marker_problem(syntax: Syntax, rules: [Rule], open: Str, marker: Str) -> SyntaxProblem? {
  start = open + marker
  rivals = rules.filter(rule => rule.match_size(start) > open.size)
  if rivals.any(rule => rule is :comment(_)) { return :hidden }

  opens_pattern = syntax.patterns.any(form => literal_size(start, form.open) > open.size)
  if opens_pattern or not rivals.is_empty() { :hidden_by_token } else { none }
}

fn check_width(syntax: Syntax) {
  if syntax.line_width is some(width) and width < 1 {
    fail InvalidSyntax { part: "line width", value: "{width}", problem: :below_one }
  }
}

// An entry that no token can equal is a slip, which could cost the caller a line break or a
// pattern.
fn check_lists(syntax: Syntax, index: RuleIndex) {
  check_entries(index, "token before a line break", syntax.line_breaks.after)
  check_entries(index, "token before a line break", syntax.line_breaks.not_after)
  for form in syntax.patterns {
    check_entries(index, "token before a pattern", form.after)
    check_entries(index, "token before a pattern", form.not_after)
    check_entries(index, "token before a pattern", form.unclear_after)
  }
}

fn check_entries(index: RuleIndex, part: Str, entries: [Text]) {
  if entries.first_where(entry => not is_code_token(index, entry)) is some(value) {
    fail InvalidSyntax { part, value, problem: :not_a_token }
  }
}

// Patterns are left out, so "/" is a token if it's an operator.
fn is_code_token(index: RuleIndex, text: Str) -> Bool {
  if text.is_empty() { return false }
  lexeme = index.read_longest(text, with_operators: true) catch _ { return false }
  lexeme.size == text.size and lexeme.kind is some(:word | :number | :string | :operator)
}
