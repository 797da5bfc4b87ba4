test "lists of tokens differ by a kind, a text or a length, but not by a position" {
  word = Token { kind: :word, text: "a", start: 0 }
  expect are_same([word], [Token { ..word, start: 9 }])
  expect not are_same([word, word], [word, Token { ..word, kind: :operator }])
  expect not are_same([word, word], [word, Token { ..word, text: "b" }])
  expect not are_same([word], [word, word]) and not are_same([word, word], [word])
}
