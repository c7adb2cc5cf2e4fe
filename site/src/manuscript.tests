import ./helpers { duck_soup, jailbreak }

fn draft_of(typed: Str) -> Text { Manuscript { draft: typed }.outline().draft }

test "words are typed in either case and spaced in any way, and the last period is optional" {
  typed = each(
    "guards, cook duck. king rings.",
    "GUARDS, Cook DUCK. king rings",
    " guards ,cook\nduck.king\u{a0}rings . ",
  )
  expect draft_of(typed) == "guards, cook duck. king rings."
}

test "what isn't words and marks is refused" {
  expect draft_of(" ") fails Typo.no_words
  expect draft_of("guards cook goose") fails Typo.unknown_word("GOOSE")
  expect draft_of("guards cook duck!") fails Typo.unknown_word("DUCK!")
  expect draft_of(", guards cook duck") fails Typo.stray_mark
  expect draft_of("guards,. cook duck") fails Typo.stray_mark
  expect draft_of("guards cook duck,") fails Typo.last_comma
}

test "any script can be tapped in, and then taken back" (tokens: List<Token>) {
  var work = Manuscript {}, drafts = List<Text>()
  for token in tokens {
    drafts.push(work.draft)
    work.add_word(token.word)
    if token.mark == :blank { continue }
    drafts.push(work.draft)
    work.add_mark(:comma)
    work.add_mark(token.mark)
  }

  expect work.draft == script.spell(tokens).upper_ascii()
  for earlier in reverse drafts {
    work.take_back()
    expect work.draft == earlier
  }
}

test "whatever is typed, taking back removes just its last piece" (typed: Text) {
  var work = Manuscript { draft: typed }
  before = work.pieces()
  work.take_back()
  expect work.pieces() == before[..max(before.size - 1, 0)]
}

test "a play is the same when it's been through the workshop" {
  outline = each(jailbreak, duck_soup)
  expect of(outline).outline() == outline
}

test "a setting or a wish about a removed word is left out, until the word is back" {
  var work = of(jailbreak)
  work.give(:crown, :cook)
  work.place(:seal, :wings)
  work.place(:seal, :pot)
  whole = work.outline()
  expect whole.opening == [:is_in(:queen, :cage), :is_in(:seal, :pot), :has(:cook, :crown)]
  work.draft = "duck fools seal. cook, duck free guards"
  expect work.cast() == [:cook, :duck, :seal, :guards, :fools] and work.props().is_empty()
  expect work.outline().opening == [:is_in(:seal, :pot)]
  expect work.outline().wishes == [:is_in(:duck, :boards)] and work.wish(0) is none
  work.draft = jailbreak.draft
  expect work.outline() == whole
}

fn figures(outline: Outline) -> (Int, Int?, Int?)? {
  report = try of(outline).assess().report
  (report.endings.size, report.winners, report.fewest_changes)
}

test "the report counts the endings, the winners and the marks to change" {
  expect figures(jailbreak) == some((5, some(2), some(4)))
  expect figures(duck_soup) == some((2, some(1), some(1)))
  expect figures(Outline { ..jailbreak, wishes: [] }) == some((5, none, none))
  expect figures(Outline { ..jailbreak, wishes: [:has(:queen, :crown)] })
    == some((5, some(0), none))
  expect figures(Outline { ..jailbreak, wishes: [:has(:duck, :crown)] })?.2 == some(0)
  expect figures(Outline { ..duck_soup, draft: "guards duck." }) is none
}
