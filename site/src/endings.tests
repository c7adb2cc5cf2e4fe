import ./helpers { for_every_punctuation }

expect ending_counts == [5, 5, 10, 16, 16]

fn every_complete_show(play: Play) -> List<(Script, Stage)> {
  var found = List<(Script, Stage)>()
  for_every_punctuation(play.draft, script => {
    show = play.perform(script)
    if show.stop is none { found.push((script, show.last_stage())) }
  })

  found
}

// Tells endings apart without the help of `ending_of`.
fn roll_call(stage: Stage) -> Text {
  places = Actor.all.map(actor => "{stage.place_of(actor).name}")
  holders = Prop.all.map(prop => stage.holder_of(prop).map(holder => "{holder.name}") else "nobody")
  (places + holders).join(" ")
}

fn describe(reading: Reading) -> Text {
  facts = reading.ending.map(fact => match fact {
    :is_in(actor, place) => "{actor.name} in {place.name}"
    :has(actor, prop) => "{actor.name} has {prop.name}"
  })

  "{reading.script.text()} {facts.join(", ")}"
}

test "the search finds just what trying every punctuation finds" {
  set_time_limit(120s)
  for number, play in plays {
    shows = every_complete_show(play)
    readings = shows.map(((script, stage)) => Reading { script, ending: ending_of(stage) })
    expect readings_by_play[number].map(describe).sorted() == readings.map(describe).sorted()
    expect ending_counts[number] == Set.of(shows.map(((_, stage)) => roll_call(stage))).size
  }
}

test "from any punctuation, the hints lead to the wished-for ending" (
  night_number: u8,
  marks: [Mark; 12],
) {
  night = nights[Int(night_number) % nights.size]
  play = plays[night.play]
  var script = play.draft
  for gap, mark in marks { script.set_mark(gap, mark) }
  var hints_taken = 0
  while hint(script, readings_by_play[night.play], night.wishes) is some(next) {
    script.set_mark(next.gap, next.mark)
    hints_taken += 1
    expect hints_taken < script.tokens.size
  }

  expect play.perform(script).grants(night.wishes)
}

expect hint(plays[0].draft, readings_by_play[0], nights[0].wishes)
  == some(Hint { gap: 0, mark: :comma })
