import ./helpers { written }

fn run(text: Str) -> Performance { perform(stage.set_up([]), written(text)) }

test "a play has a beat for each deed, in the order of its lines" {
  show = run("guards cook duck, king. guards crown duck.")
  expect show.beats.map(beat => beat.line) == [0, 0, 1]
  expect show.beats.map(beat => beat.effect)
    == [:sent(:duck, :pot), :sent(:king, :pot), :gave(:crown, :duck)]
  expect show.stage_at(1).place_of(:king) == :boards and show.stage_at(2).place_of(:king) == :pot
  expect show.grants([:is_in(:king, :pot), :has(:duck, :crown)])
  expect not show.grants([:is_in(:king, :pot), :has(:king, :crown)])
}

test "an impossible deed stops the play, even in the middle of a line" {
  show = run("king rings. guards cook duck, crown, king. king rings.")
  expect show.beats.size == 2
  expect show.stop is some(Stop { line: 1, reason: :impossible(_, :needs_an_actor(:crown)) })
  expect show.last_stage().place_of(:king) == :boards
  expect show.last_stage().shows(:is_in(:duck, :pot)) and not show.grants([:is_in(:duck, :pot)])
}

test "no part of a line that's nonsense is acted" {
  show = run("guards cook duck. guards cook king seal. king rings.")
  expect show.beats.size == 1
  expect show.stop is some(Stop { line: 1, reason: :nonsense(Nonsense { flaw: :runs_on, .. }) })
}
