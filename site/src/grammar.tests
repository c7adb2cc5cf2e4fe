import ./helpers { written }

fn read_line(text: Str) -> Clause { parse(written(text).tokens) }

test "one comma turns the cooking of a duck into two actors ducking" {
  expect read_line("guards cook duck.")
    == Clause { doers: [:actor(:guards)], actions: [:cook], targets: [:actor(:duck)] }
  expect read_line("guards, cook duck.")
    == Clause { doers: [:actor(:guards), :actor(:cook)], actions: [:duck], targets: [] }
}

test "a word is a thing or an action by its track" {
  expect read_line("king guards crown, duck.")
    == Clause { doers: [:actor(:king)], actions: [:guard], targets: [:prop(:crown), :actor(:duck)] }
  expect read_line("king, guards crown duck.") == Clause {
    doers: [:actor(:king), :actor(:guards)],
    actions: [:crown],
    targets: [:actor(:duck)],
  }
}

test "nonsense names the word that's to blame" {
  expect read_line("king, free duck.") fails Nonsense { at: 1, word: :free, flaw: :not_a_thing }
  expect read_line("guards cook free.") fails Nonsense { at: 2, flaw: :not_a_thing, .. }
  expect read_line("guards king.") fails Nonsense { at: 1, flaw: :not_an_action, .. }
  expect read_line("guards, duck.") fails Nonsense { at: 1, flaw: :no_action, .. }
  expect read_line("king cook duck.") fails Nonsense { at: 1, flaw: :needs_several_doers, .. }
  expect read_line("king, cook rings.") fails Nonsense { at: 2, flaw: :needs_one_doer, .. }
  expect read_line("guards rings.") fails Nonsense { at: 1, flaw: :needs_one_doer, .. }
  expect read_line("guards cook, duck.") fails Nonsense { at: 1, flaw: :needs_a_target, .. }
  expect read_line("guards cook, duck king.") fails Nonsense { at: 2, flaw: :takes_no_target, .. }
  expect read_line("duck, cook, duck duck.") fails Nonsense { at: 2, flaw: :repeated, .. }
  expect read_line("guards cook, cook duck.") fails Nonsense { at: 2, flaw: :repeated, .. }
  expect read_line("guards cook duck king.") fails Nonsense { at: 3, flaw: :runs_on, .. }
}

test "each action is done to each target, one action at a time" {
  deeds = read_line("guards crown, duck, cook king, seal.").deeds()
  expect deeds.map(deed => "{deed.verb.name} {deed.target.map(it => it.word().name) else "-"}")
    == ["crown king", "crown seal", "duck -", "cook king", "cook seal"]
}

test "a blank drops a track, and a comma doesn't" {
  tokens = written("king, guards crown, cook duck, seal bears rings.").tokens
  expect List.filled_by(8, at => track_of(tokens, at).name).join(" ")
    == "doers doers actions actions targets targets derailed derailed"
}
