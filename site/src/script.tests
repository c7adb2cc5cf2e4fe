import ./helpers { written }

expect written("guards, cook duck. king rings.").text() == "guards, cook duck. king rings."
expect parse("") is none
expect parse("guards duck") is none
expect parse("geese duck.") is none

test "periods split a script into sentences, and commas don't" {
  sentences = written("guards, cook duck. king. seal rings.").sentences()
  expect sentences.map(it => spell(it.tokens)) == ["guards, cook duck.", "king.", "seal rings."]
}

test "a mark that's carried to another gap trades places with what was there" {
  var script = written("guards, cook duck. king rings.")
  script.swap_marks(2, 3)
  expect script.text() == "guards, cook duck king. rings."
  script.swap_marks(0, 3)
  expect script.text() == "guards. cook duck king, rings."
}

test "the last period can't be changed or moved" {
  var script = written("guards cook duck.")
  script.set_mark(2, :comma)
  script.swap_marks(2, 0)
  script.swap_marks(0, 2)
  script.set_mark(-1, :comma)
  expect script.text() == "guards cook duck."
}

test "any script reads back from its text" (first_tokens: List<Token>, last_word: Word) {
  script = Script { tokens: first_tokens + [Token { word: last_word, mark: :period }] }
  expect parse(script.text()) == some(script)
}
