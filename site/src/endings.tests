import ./helpers { for_every_punctuation }
import ./stage { facts_of }

expect ending_counts == [5, 5, 10, 16, 16]

fn every_complete_show(play: Play) -> List<(Script, Stage)> {
  var found = List<(Script, Stage)>()
  for_every_punctuation(play.draft, script => {
    show = play.perform(script)
    if show.stop is none { found.push((script, show.last_stage())) }
  })

  found
}

// Tells endings apart without the help of `facts_of`.
fn roll_call(stage: Stage) -> Text {
  places = Actor.all.map(actor => "{stage.place_of(actor).name}")
  holders = Prop.all.map(prop => stage.holder_of(prop).map(holder => "{holder.name}") else "nobody")
  (places + holders).join(" ")
}

fn describe(run: RunThrough) -> Text {
  facts = run.ending.map(fact => match fact {
    :is_in(actor, place) => "{actor.name} in {place.name}"
    :has(actor, prop) => "{actor.name} has {prop.name}"
  })

  "{run.script.text()} {facts.join(", ")}"
}

test "the search finds just what trying every punctuation finds" {
  set_time_limit(120s)
  for number, play in plays {
    shows = every_complete_show(play)
    runs = shows.map(((script, stage)) => RunThrough { script, ending: facts_of(stage) })
    expect run_throughs_by_play[number].map(describe).sorted() == runs.map(describe).sorted()
    expect ending_counts[number] == Set.of(shows.map(((_, stage)) => roll_call(stage))).size
  }
}

test "from any punctuation, the hints lead to the wished-for ending" (
  night_number: u8,
  marks: [Mark; 12],
) {
  night = nights[Int(night_number) % nights.size]
  play = plays[night.play]
  var script = play.draft
  for gap, mark in marks { script.set_mark(gap, mark) }
  var hints_taken = 0
  while hint(script, [], run_throughs_by_play[night.play], night.wishes) is some(:change(next)) {
    script.set_mark(next.gap, next.mark)
    hints_taken += 1
    expect hints_taken < script.tokens.size
  }

  expect play.perform(script).grants(night.wishes)
}

expect hint(plays[0].draft, [], run_throughs_by_play[0], nights[0].wishes)
  == some(:change(Change { gap: 0, mark: :comma }))

// How many pinned marks differ between two scripts, and how many marks in all.
fn differences(from: Script, to: Script, pins: [Int]) -> (Int, Int) {
  gaps = List
    .filled_by(from.tokens.size, gap => gap)
    .filter(gap => from.tokens[gap].mark != to.tokens[gap].mark)
  (gaps.count(gap => pins.has(gap)), gaps.size)
}

type Pins = List<u8> where it.size <= 12

test "the hints take out as few pins as can be, and then change as few marks as can be" (
  night_number: u8,
  marks: [Mark; 12],
  pinned: Pins,
) {
  night = nights[Int(night_number) % nights.size]
  (play, runs) = (plays[night.play], run_throughs_by_play[night.play])
  var script = play.draft
  for gap, mark in marks { script.set_mark(gap, mark) }
  var pins = pinned.map(gap => Int(gap) % (script.tokens.size - 1))
  solutions = runs.filter(it => play.perform(it.script).grants(night.wishes))
  fewest = solutions.map(solution => differences(script, solution.script, pins)).min()
  var unpinned = 0, changed = 0
  while hint(script, pins, runs, night.wishes) is some(next) {
    match next {
      :unpin(gap) => {
        expect pins.has(gap) and changed == 0
        pins.retain(other => other != gap)
        unpinned += 1
      }
      :change(change) => {
        expect not pins.has(change.gap) and changed < script.tokens.size
        script.set_mark(change.gap, change.mark)
        changed += 1
      }
    }
  }

  expect fewest == some((unpinned, changed)) and play.perform(script).grants(night.wishes)
}
