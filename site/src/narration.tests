import ./helpers { written }

fn gloss(text: Str) -> Text {
  of_clause(grammar.parse(written(text).tokens)) catch nonsense { of_nonsense(nonsense) }
}

// The last thing that's said of a play: why it stopped, or else its last beat.
fn last_words(text: Str) -> Text {
  show = performance.perform(stage.set_up([:has(:queen, :rings)]), written(text))
  if show.stop is some(stop) {
    of_reason(stop.reason)
  } else {
    of_beat(show.beats[show.beats.size - 1])
  }
}

test "a sentence is glossed with all its doers, actions and targets" {
  expect gloss("guards cook duck.") == "The guards cook the duck."
  expect gloss("guards, cook, king duck.") == "The guards, the cook and the king duck down."
  expect gloss("guards crown, seal king, duck.")
    == "The guards crown the king and the duck, then seal the king and the duck in the cage."
  expect gloss("duck rings, bears crown.") == "The duck rings the bell, then bears the crown away."
  expect gloss("king cook duck.") == "As an action, COOK needs several doers, as in GUARDS COOK."
}

test "a beat says what came of it" {
  expect last_words("king guards duck. guards cook duck.")
    == "The guards try to cook the duck, but the king is guarding the duck."
  expect last_words("guards duck. king hounds guards.")
    == "The king tries to hound the guards, but the guards ducked in time."
  expect last_words("king hounds duck. king rings.") == "The king rings the bell. Enter the duck."
  expect last_words("king fools queen.") == "The king fools the queen. They trade everything."
}

test "a stop says what was tried, and what was in the way" {
  expect last_words("guards cook duck. duck rings.")
    == "The duck tries to ring the bell, but the duck is in the pot."
  expect last_words("rings duck.") == "The rings try to duck down, but props can’t act."
  expect last_words("fools seal, cook guards.")
    == "The fools try to cook the guards, but the guards are already in the cage."
  expect last_words("king hounds queen. king bears rings.")
    == "The king tries to bear the rings, but the rings are off in the wings."
  expect last_words("queen bears rings.")
    == "The queen tries to bear the rings, but the queen already has the rings."
}

expect of_ending([:is_in(:guards, :cage), :has(:duck, :crown)])
  == "The guards are in the cage. The duck has the crown."
