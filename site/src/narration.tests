import ./helpers { written }

fn gloss(text: Str) -> Text {
  of_clause(grammar.parse(written(text).tokens)) catch nonsense { of_nonsense(nonsense) }
}

// The last thing that's said of a play: why it stopped, or else its last beat.
fn last_words(text: Str) -> Text {
  show = performance.perform(stage.set_up([:has(:queen, :rings)]), written(text))
  if show.stop is some(stop) {
    of_reason(stop.reason)
  } else {
    of_beat(show.beats[show.beats.size - 1])
  }
}

test "a sentence is glossed with all its doers, actions and targets" {
  expect gloss("guards cook duck.") == "The guards cook the duck."
  expect gloss("guards, cook, king duck.") == "The guards, the cook and the king duck down."
  expect gloss("guards crown, seal king, duck.")
    == "The guards crown the king and the duck, then seal the king and the duck in the cage."
  expect gloss("duck rings, bears crown.") == "The duck rings the bell, then bears the crown away."
  expect gloss("king cook duck.") == "As an action, COOK needs several doers, as in GUARDS COOK."
}

test "a beat says what came of it" {
  expect last_words("king guards duck. guards cook duck.")
    == "The guards try to cook the duck, but the king is guarding the duck."
  expect last_words("guards duck. king hounds guards.")
    == "The king tries to hound the guards, but the guards ducked in time."
  expect last_words("king hounds duck. king rings.") == "The king rings the bell. Enter the duck."
  expect last_words("king fools queen.") == "The king fools the queen. They trade everything."
}

test "a stop says what was tried, and what was in the way" {
  expect last_words("guards cook duck. duck rings.")
    == "The duck tries to ring the bell, but the duck is in the pot."
  expect last_words("rings duck.") == "The rings try to duck down, but props can’t act."
  expect last_words("fools seal, cook guards.")
    == "The fools try to cook the guards, but the guards are already in the cage."
  expect last_words("king hounds queen. king bears rings.")
    == "The king tries to bear the rings, but the rings are off in the wings."
  expect last_words("queen bears rings.")
    == "The queen tries to bear the rings, but the queen already has the rings."
}

test "each kind of nonsense has its own words" {
  expect gloss("free duck.") == "FREE is only an action, and a thing has to go here."
  expect gloss("guards king.") == "KING is only a thing, and an action has to go here."
  expect gloss("guards, duck.") == "The sentence ends at DUCK, before anyone does anything."
  expect gloss("guards rings.") == "As an action, RINGS needs just one doer, as in KING RINGS."
  expect gloss("guards cook.") == "As an action, COOK needs someone or something to be done to."
  expect gloss("guards duck king.")
    == "As an action, DUCK isn’t done to anyone, so nothing can follow it."
  expect gloss("duck, duck duck.") == "DUCK is in the same list twice."
  expect gloss("guards cook duck king.")
    == "The sentence runs off the rails at KING. It needs a mark before that."
}

test "each other obstacle has its own words" {
  expect last_words("guards cook guards.")
    == "The guards try to cook the guards, but the guards can’t be on both ends of that."
  expect last_words("guards seal crown.")
    == "The guards try to seal the crown, but that can’t be done to a prop."
  expect last_words("king bears duck.")
    == "The king tries to bear the duck, but only a prop can be carried."
  expect last_words("king fools duck.")
    == "The king tries to fool the duck, but they have nothing to trade."
  expect last_words("guards free duck.")
    == "The guards try to free the duck, but the duck is already free."
  expect last_words("king hounds duck. guards free duck.")
    == "The guards try to free the duck, but the duck is off in the wings."
  expect last_words("guards crown, seal fools. king, queen crown fools.")
    == "The king and the queen try to crown the fools, but the fools already have the crown."
}

test "each other action has its own words" {
  expect last_words("king hounds fools.") == "The king hounds the fools off the stage."
  expect last_words("guards cook, free duck.") == "The guards free the duck."
  expect last_words("king rings.") == "The king rings the bell."
  expect last_words("king guards rings. seal fools queen.")
    == "The seal tries to fool the queen, but the king is guarding the rings."
}

expect of_facts([]) == "Everyone is free and empty-handed."

expect of_facts([:is_in(:guards, :cage), :has(:duck, :crown)])
  == "The guards are in the cage. The duck has the crown."

fn foils(text: Str) -> List<Text> {
  performance.perform(stage.set_up([]), written(text)).beats.filter_map(of_foil)
}

test "each deed that's foiled has a note, and no other has" {
  expect foils("guards, king duck. fools seal guards. queen hounds king.") == [
    "The sealing of the guards missed, because the guards ducked.",
    "The hounding of the king missed, because the king ducked.",
  ]
  expect foils("king guards crown, duck. fools crown queen, duck. seal bears crown.") == [
    "The king blocked the crowning of the queen.",
    "The king blocked the crowning of the duck.",
    "The king blocked the bearing of the crown.",
  ]
}
