// Searches a play for every way to punctuate it, which gives its endings and the prompter's hints.
import ./performance
import ./script { Mark, Script }
import ./season { Play, nights, plays }
import ./stage { Fact, Stage }
import ./words { Actor, Prop }

// Who isn't free when the curtain falls, and who has the props.
pub type Ending = List<Fact>

// A postcard and a hint both set a stage up again from an ending, which loses nothing.
pub proof fn endings_keep_every_fact(last_stage: Stage, fact: Fact) {
  claim stage.set_up(stage.facts_of(last_stage)).shows(fact) == last_stage.shows(fact)

  ending = stage.facts_of(last_stage)
  again = stage.set_up(ending)
  prove every kept in ending { last_stage.shows(kept) }
  prove every kept in ending { again.shows(kept) }
  if fact is :is_in(actor, _) {
    place = last_stage.place_of(actor)
    prove place == :boards or ending.has(:is_in(actor, place))
  }
}

// A punctuation with which the play runs to its end.
pub data RunThrough { script: Script, ending: Ending }

pub fn run_through(play: Play, script: Script) -> RunThrough? {
  claim (result is none) == (play.perform(script).stop is not none)
  claim if result is some(run) {
    run.script == script and run.ending == stage.facts_of(play.perform(script).last_stage())
  }

  show = play.perform(script)
  if show.stop is none {
    RunThrough { script, ending: stage.facts_of(show.last_stage()) }
  } else {
    none
  }
}

// The build does the searching.
pub const run_throughs_by_play = plays.map(run_throughs_of)

pub const ending_counts = run_throughs_by_play.map(runs => one_for_each_ending(runs).size)

// The build also performs each run-through that it found, as the page would.
const is_every_run_true: Bool = List.filled_by(plays.size, are_runs_true).all(it => it)

fn are_runs_true(number: Int) -> Bool {
  play = plays[number]
  run_throughs_by_play[number].all(
    run => run.script.has_words_of(play.draft) and run_through(play, run.script) == some(run)
  )
}

pub proof fn every_ending_can_be_reached() { claim is_every_run_true }

pub fn run_throughs_of(play: Play) -> List<RunThrough> {
  var script = copy play.draft, found = List<RunThrough>()
  search(edit script, 0, stage.set_up(play.opening), edit found)
  found
}

// The words before `start` have been punctuated and performed, and have left the stage as `before`.
fn search(edit script: Script, start: Int, before: Stage, edit found: List<RunThrough>) {
  if start == script.tokens.size {
    found.push(RunThrough { script, ending: stage.facts_of(before) })
    return
  }

  for actions in start + 1..script.tokens.size {
    for targets in actions + 1..=script.tokens.size {
      for end in targets..=script.tokens.size {
        punctuate(edit script, start, actions, targets, end)
        after = performance.rehearse(before, script.tokens[start..end]) else continue
        search(edit script, end, after, edit found)
      }
    }
  }
}

// Makes one sentence of the words from `start` to `end`, whose lists begin at the given words.
fn punctuate(edit script: Script, start: Int, actions: Int, targets: Int, end: Int) {
  for gap in start..end { script.set_mark(gap, :comma) }
  script.set_mark(actions - 1, :blank)
  script.set_mark(targets - 1, :blank)
  script.set_mark(end - 1, :period)
}

// The first run-through with each ending.
pub fn one_for_each_ending(runs: [RunThrough]) -> List<RunThrough> {
  var firsts = List<RunThrough>()
  for run in runs {
    if not firsts.any(it => it.ending == run.ending) { firsts.push(run) }
  }

  firsts
}

pub data Change { gap: Int, mark: Mark }

// The prompter asks for a pin to come out only if no solution keeps the pinned marks.
pub type Hint = change(Change) | unpin(gap: Int)

pub spec fn wins(run: RunThrough, wishes: [Fact]) -> Bool {
  every wish in wishes { stage.set_up(run.ending).shows(wish) }
}

pub fn RunThrough.grants(self, wishes: [Fact]) -> Bool {
  claim result == wins(self, wishes)

  last_stage = stage.set_up(@ending)
  wishes.all(wish => last_stage.shows(wish))
}

spec fn differs_at(from: Script, to: Script, gap: Int) -> Bool {
  0 <= gap < min(from.tokens.size, to.tokens.size) and from.tokens[gap].mark != to.tokens[gap].mark
}

// How many marks have to change.
pub spec fn distance(from: Script, to: Script) -> Int {
  range_list(0, to.tokens.size).count(gap => differs_at(from, to, gap))
}

pub spec fn is_step_toward(from: Script, to: Script, step: Change) -> Bool {
  differs_at(from, to, step.gap) and step.mark == to.tokens[step.gap].mark
}

pub proof fn no_distance_means_the_same(from: Script, to: Script) {
  require from.has_words_of(to)
  claim if distance(from, to) == 0 { from == to }
}

// Taking a hint leaves one mark fewer to change, so the hints come to an end.
pub proof fn a_step_comes_nearer(from: Script, to: Script, step: Change) {
  require from.has_words_of(to) and is_step_toward(from, to, step)
  claim distance(after_taking(from, step), to) == distance(from, to) - 1
}

fn after_taking(from: Script, step: Change) -> Script {
  var taken = copy from
  taken.set_mark(step.gap, step.mark)
  taken
}

// Going from one script to the other changes no pinned mark.
pub spec fn keeps_pins(from: Script, to: Script, pins: [Int]) -> Bool {
  every gap in pins { not differs_at(from, to, gap) }
}

// The first change on the shortest way to granting the wishes that keeps the pinned marks, or none
// if the script grants them. If every way has pins in it, it's a pin on the way that has the
// fewest.
pub fn hint(script: Script, pins: [Int], runs: [RunThrough], wishes: [Fact]) -> Hint? {
  claim if result is not some(:unpin(_)) {
    any goal in runs {
      wins(goal, wishes)
        and keeps_pins(script, goal.script, pins)
        and (every other in runs {
          if wins(other, wishes) and keeps_pins(script, other.script, pins) {
            distance(script, goal.script) <= distance(script, other.script)
          }
        })
        and match result {
          some(:change(step)) => is_step_toward(script, goal.script, step)
          else => distance(script, goal.script) == 0
        }
    }
  }

  // The player is never told to change a pinned mark, or to give up a pin without need.
  claim if result is some(:change(step)) { not pins.has(step.gap) }
  claim if result is some(:unpin(gap)) {
    pins.has(gap) and every other in runs {
      not (wins(other, wishes) and keeps_pins(script, other.script, pins))
    }
  }

  winners = runs.filter(run => run.grants(wishes))
  best = winners.min_by(winner => effort(script, winner.script, pins))
    else panic("nothing grants these wishes")

  if pins_in_the_way(script, best.script, pins).first() is some(gap) { return :unpin(gap) }
  :change(try changes(script, best.script).first())
}

// How many pins have to come out, and then how many marks have to change.
fn effort(from: Script, to: Script, pins: [Int]) -> (Size, Size) {
  claim (result.0 == 0) == keeps_pins(from, to, pins) and result.1 == distance(from, to)

  (pins_in_the_way(from, to, pins).size, changes(from, to).size)
}

fn pins_in_the_way(from: Script, to: Script, pins: [Int]) -> List<Int> {
  claim every gap: Int {
    result.has(gap) == (pins.has(gap) and differs_at(from, to, gap))
  }

  var gaps = List<Int>()
  for gap, token in to.tokens {
    if pins.has(gap) and token.mark != from.tokens[gap].mark { gaps.push(gap) }
  }

  gaps
}

// The build asks the prompter about each night's solution, which the search has to have found. So
// every night's hints have a winner to aim at.
const is_every_solution_found: Bool = nights.all(
  night => hint(night.solution, [], run_throughs_by_play[night.play], night.wishes) is none
)

pub proof fn every_night_has_hints() { claim is_every_solution_found }

pub fn changes(from: Script, to: Script) -> List<Change> {
  claim result.size == distance(from, to)
  claim every step in result { is_step_toward(from, to, step) }

  var steps = List<Change>()
  for gap, token in to.tokens {
    if token.mark != from.tokens[gap].mark { steps.push(Change { gap, mark: token.mark }) }
  }

  steps
}
