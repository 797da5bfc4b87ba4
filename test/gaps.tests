import squeeze { ScanError, Syntax, WordForm }
import ./helpers { squeezed }

const arithmetic = Syntax { operators: ["+", "++", "-", "--", "=", "==", "(", ")", ".", "..."] }

expect squeezed(arithmetic, "") == ""
expect squeezed(arithmetic, " \n\t ") == ""
expect squeezed(arithmetic, "a ? b") fails ScanError { problem: :unknown_character, .. }

test "words keep one plain space between them, and none elsewhere" {
  expect squeezed(arithmetic, "  let\t\n x =  f ( y )\n") == "let x=f(y)"
}

test "operators stay apart only if they would be read differently" {
  expect squeezed(arithmetic, "a + + b") == "a+ +b"
  expect squeezed(arithmetic, "a + - b") == "a+-b"
  expect squeezed(arithmetic, "a ++ + b") == "a+++b"
  expect squeezed(arithmetic, "a + ++ b") == "a+ ++b"
}

test "three operators that would merge keep one space and not two" {
  expect squeezed(arithmetic, ". .") == ".."
  expect squeezed(arithmetic, ". . .") == ". .."
  expect squeezed(arithmetic, ". . . . . .") == ".. .. .."
}

test "tokens that touched are never pulled apart" { expect squeezed(arithmetic, "..  .") == ".. ." }

test "a merge is seen across any number of tokens" {
  syntax = Syntax { operators: ["<", "-", ">", "<-------->"] }
  expect squeezed(syntax, "< - - - - - - - - >") == "< -------->"
  expect squeezed(syntax, "< - - - - - - - >") == "<------->"
}

test "a word and an operator can merge too" {
  expect squeezed(Syntax { operators: ["!", "!in"] }, "! inside ! out") == "! inside!out"
  dashed = Syntax { operators: ["-"], words: WordForm { rest: "ab-" } }
  expect squeezed(dashed, "a - b") == "a -b"
}

test "characters of several bytes are seen whole" {
  syntax = Syntax { operators: ["≤"], words: WordForm { allows_unicode: true } }
  expect squeezed(syntax, "a  𠀀 ≤ é") == "a 𠀀≤é"
}
