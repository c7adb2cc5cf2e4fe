import ./grammar
import ./helpers { written }

// Acts out some sentences, and returns the stage after them, with the last deed's effect.
fn play(opening: [Fact], text: Str) -> (Stage, Effect) {
  var stage = set_up(opening), effect = Effect.rang([])
  for sentence in written(text).sentences() {
    for deed in grammar.parse(sentence.tokens).deeds() { effect = stage.act(deed) }
  }

  (stage, effect)
}

test "cooking, sealing, hounding and freeing move their targets" {
  (stage, _) = play(
    [:is_in(:cook, :cage)],
    "guards cook duck. guards seal king. queen hounds seal. guards free cook.",
  )
  expect [Actor.duck, :king, :seal, :cook, :guards].map(it => stage.place_of(it))
    == [:pot, :cage, :wings, :boards, :boards]
}

test "the bell calls everyone back from the wings, and nobody out of the cage" {
  (stage, effect) = play([:is_in(:cook, :cage)], "king hounds duck, seal. king rings.")
  expect effect == :rang([:duck, :seal])
  expect [Actor.duck, :seal, :cook].map(it => stage.place_of(it)) == [:boards, :boards, :cage]
}

test "props are taken from whoever has them" {
  (stage, _) =
    play([:has(:king, :crown), :has(:king, :rings)], "guards crown duck. seal bears rings.")
  expect stage.holder_of(:crown) == some(:duck) and stage.holder_of(:rings) == some(:seal)
}

test "a prisoner who fools the king gets his place and his crown, and he gets the rings" {
  (stage, _) =
    play([:has(:king, :crown), :has(:duck, :rings), :is_in(:duck, :pot)], "duck fools king.")
  expect stage.place_of(:duck) == :boards and stage.place_of(:king) == :pot
  expect stage.holder_of(:crown) == some(:duck) and stage.holder_of(:rings) == some(:king)
}

test "ducking dodges one deed, whether it's kind or cruel" {
  expect play([], "king, cook duck. guards crown king.").1 == :missed(:king)
  expect play([], "king, cook duck. guards crown king. guards seal cook.").1 == :missed(:cook)
  expect play([], "king, cook duck. guards crown, seal king.").1 == :sent(:king, :cage)
}

test "a ducker loses a prop to a deed that's aimed elsewhere, and goes on ducking" {
  for text in ["king, cook duck. guards crown seal.", "king, cook duck. seal bears crown."] {
    (stage, _) = play([:has(:king, :crown)], text)
    expect stage.holder_of(:crown) == some(:seal) and stage.is_ducking(:king)
  }
}

test "the bell calls a guarded actor back" {
  (stage, _) = play([], "king guards, hounds duck. cook rings.")
  expect stage.guardian_of(:actor(:duck)) == some(:king) and stage.place_of(:duck) == :boards
  expect play([], "king guards, hounds duck.").0.place_of(:duck) == :wings
}

test "a guarded actor loses a prop that isn't guarded itself" {
  for text in ["king guards duck. guards crown seal.", "king guards duck. seal bears crown."] {
    expect play([:has(:duck, :crown)], text).1 == :gave(:crown, :seal)
  }
}

test "a guarded prop goes wherever its holder is sent" {
  (stage, effect) = play([:has(:duck, :crown)], "king guards crown. guards cook duck.")
  expect effect == :sent(:duck, :pot) and stage.holder_of(:crown) == some(:duck)
}

test "a guardian blocks everyone else, for as long as the guardian is free" {
  expect play([], "king guards duck. guards cook, seal duck.").1 == :blocked(:king, :actor(:duck))
  expect play([], "king guards crown. guards crown duck.").1 == :blocked(:king, :prop(:crown))
  expect play([], "king guards crown. king, guards crown duck.").1 == :gave(:crown, :duck)
  expect play([], "king guards duck. guards cook king, duck.").1 == :sent(:duck, :pot)
}

test "a guardian steps in before a duck is spent" {
  (stage, effect) = play([], "king guards duck. duck, seal duck. guards cook duck.")
  expect effect == :blocked(:king, :actor(:duck)) and stage.is_ducking(:duck)
  (crowning, _) = play([], "king guards crown. duck, seal duck. guards crown duck.")
  expect crowning.is_ducking(:duck)
}

test "a guarded prop can't be traded away by fooling, except by its guardian" {
  royal: List<Fact> = [:has(:duck, :crown)]
  expect play(royal, "king guards crown. seal fools duck.").1 == :blocked(:king, :prop(:crown))
  expect play(royal, "king guards crown. duck fools seal.").1 == :blocked(:king, :prop(:crown))
  expect play(royal, "king guards crown. king fools duck.").1 == :traded(:king, :duck)
  expect play([:has(:duck, :rings)], "king guards rings. seal fools duck.").1
    == :blocked(:king, :prop(:rings))
  expect play(royal, "king guards rings. seal fools duck.").1 == :traded(:seal, :duck)
}

test "a guardian who's set free is on guard again" {
  expect play([], "king guards duck. guards cook, free king. guards cook duck.").1
    == :blocked(:king, :actor(:duck))
}

test "each impossible deed has its reason" {
  gone: List<Fact> = [:is_in(:king, :wings), :has(:king, :crown)]
  expect play([], "crown guards duck.") fails Obstacle.prop_cant_act(:crown)
  expect play([:is_in(:cook, :pot)], "guards, cook duck.") fails Obstacle.doer_is_stuck(:cook, :pot)
  expect play(gone, "king fools duck.") fails Obstacle.doer_is_stuck(:king, :wings)
  expect play([], "king, guards crown king.") fails Obstacle.aimed_at_self(:king)
  expect play(gone, "guards free king.") fails Obstacle.offstage(:actor(:king))
  expect play(gone, "guards crown duck.") fails Obstacle.offstage(:prop(:crown))
  expect play([], "guards cook crown.") fails Obstacle.needs_an_actor(:crown)
  expect play([], "king bears duck.") fails Obstacle.needs_a_prop(:duck)
  expect play([], "guards seal, cook duck.") fails Obstacle.already_in(:duck, :cage)
  expect play([], "guards free duck.") fails Obstacle.already_in(:duck, :boards)
  expect play([:has(:king, :crown)], "guards crown king.") fails Obstacle.already_has(:king, :crown)
  expect play([], "king fools duck.") fails Obstacle.nothing_to_trade
}

test "two prisoners can trade only if they differ in their places or their props" {
  cellmates: List<Fact> = [:is_in(:king, :cage), :is_in(:duck, :cage)]
  expect play(cellmates, "king fools duck.") fails Obstacle.nothing_to_trade
  expect play(cellmates + [Fact.has(:duck, :rings)], "king fools duck.").1 == :traded(:king, :duck)
  expect play([:is_in(:king, :cage), :is_in(:duck, :pot)], "king fools duck.").1
    == :traded(:king, :duck)
}
