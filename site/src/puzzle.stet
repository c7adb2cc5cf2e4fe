// A play of the player's own, and the checks that stand between writing one and playing it.
import json { Json }
import unicode
import ./endings { Hint, RunThrough }
import ./performance { Stop }
import ./script { Script }
import ./season { Backdrop, Play }
import ./stage { Fact, Stage }
import ./words { Actor, Prop }

pub const longest_title = 30
pub const fewest_words = 3
pub const most_words = 14
pub const most_actors = 6
pub const most_wishes = 3

// All that a playwright decides. It's what a link or a save holds, so it isn't trusted.
pub data Outline {
  title: Text,
  backdrop: Backdrop,
  draft: Text,
  opening: List<Fact>,
  wishes: List<Fact>,
}

pub Outline is Json

// The two differ in nothing but their titles and backdrops, and the order of their facts.
pub fn Outline.is_same_puzzle_as(self, other: Outline) -> Bool {
  claim result
    == (script.parse(@draft) == script.parse(other.draft) and every fact: Fact {
      @wishes.has(fact) == other.wishes.has(fact)
        and stage.set_up(@opening).shows(fact) == stage.set_up(other.opening).shows(fact)
    })

  script.parse(@draft) == script.parse(other.draft)
    and look_alike(stage.set_up(@opening), stage.set_up(other.opening))
    and @wishes.all(wish => other.wishes.has(wish))
    and other.wishes.all(wish => @wishes.has(wish))
}

fn look_alike(one: Stage, other: Stage) -> Bool {
  claim result == every fact: Fact { one.shows(fact) == other.shows(fact) }

  prove every actor: Actor {
    one.shows(:is_in(actor, one.place_of(actor)))
      and other.shows(:is_in(actor, one.place_of(actor)))
        == (one.place_of(actor) == other.place_of(actor))
  }

  prove every prop: Prop {
    (if one.holder_of(prop) is some(holder) { one.shows(:has(holder, prop)) })
      and (if other.holder_of(prop) is some(holder) { other.shows(:has(holder, prop)) })
  }

  Actor.all.all(actor => one.place_of(actor) == other.place_of(actor))
    and Prop.all.all(prop => one.holder_of(prop) == other.holder_of(prop))
}

pub fn Outline.is_identical_to(self, other: Outline) -> Bool {
  @title == other.title and @backdrop == other.backdrop and @is_same_puzzle_as(other)
}

// Why a play can't be put on.
pub type Refusal =
  | unreadable_draft
  | too_few_words(Int)
  | too_many_words(Int)
  | too_many_actors(Int)
  | not_in_the_draft(Fact)
  | muddled_opening
  | no_ending(draft_stop: Stop)
  | no_wishes
  | too_many_wishes
  | repeated_wish
  | ungrantable
  | already_granted
  | no_title
  | long_title

spec fn is_staging_of(play: Play, outline: Outline) -> Bool {
  play.title == outline.title
    and play.backdrop == outline.backdrop
    and play.opening == outline.opening
    and script.parse(outline.draft) == some(play.draft)
}

// The play without its wishes, if it's within the limits.
fn Outline.play(self) -> Play {
  claim if succeeds { is_staging_of(result, self) }
  claim if succeeds {
    3 <= result.draft.tokens.size <= 14 and result.cast().size <= 6
  }

  draft = script.parse(@draft) else fail Refusal.unreadable_draft
  if draft.tokens.size < fewest_words { fail Refusal.too_few_words(draft.tokens.size) }
  if draft.tokens.size > most_words { fail Refusal.too_many_words(draft.tokens.size) }
  play = Play {
    title: @title,
    blurb: "This play isn’t in the season, but the rules are the same. Change the marks, and then perform it.",
    backdrop: @backdrop,
    opening: @opening,
    draft,
  }

  if play.cast().size > most_actors { fail Refusal.too_many_actors(play.cast().size) }
  check_names(play, @opening)
  set = stage.set_up(@opening)
  if not @opening.all(fact => set.shows(fact)) { fail Refusal.muddled_opening }
  play
}

fn check_names(play: Play, facts: [Fact]) {
  if facts.first_where(fact => not fact.is_about(play.cast(), play.props())) is some(stranger) {
    fail Refusal.not_in_the_draft(stranger)
  }
}

fn check_wishes(play: Play, wishes: [Fact]) {
  if wishes.is_empty() { fail Refusal.no_wishes }
  if wishes.size > most_wishes { fail Refusal.too_many_wishes }
  for at, wish in wishes {
    if wishes[..at].has(wish) { fail Refusal.repeated_wish }
  }

  check_names(play, wishes)
}

fn check_title(title: Str) {
  if title_length(title) > longest_title { fail Refusal.long_title }
  if unicode.trim_where(title, is_invisible).is_empty() { fail Refusal.no_title }
}

fn is_invisible(letter: Char) -> Bool {
  letter == ' ' or not unicode.is_printable(letter) or unicode.is_default_ignorable(letter)
}

// An accented letter or an emoji is one character, however it's encoded.
pub fn title_length(title: Str) -> Int { unicode.grapheme_count(title) }

// The script has the play's words, and a performance of it runs to its end and grants the wishes.
spec fn solves(script: Script, play: Play, wishes: [Fact]) -> Bool {
  script.has_words_of(play.draft) and play.perform(script).grants(wishes)
}

// The run-throughs that grant the wishes. Each is performed, so this doesn't take the search's
// word.
pub fn winners_among(runs: [RunThrough], play: Play, wishes: [Fact]) -> List<RunThrough> {
  claim every winner in result {
    endings.wins(winner, wishes) and solves(winner.script, play, wishes)
  }

  runs.filter(
    run => run.grants(wishes)
      and run.script.has_words_of(play.draft)
      and play.perform(run.script).grants(wishes)
  )
}

// An outline whose draft is within the limits, with all that the search finds in it. The search is
// slow, so the workshop's report and its check share one.
pub type Survey {
  pub readonly outline: Outline,
  pub readonly play: Play,
  pub readonly runs: List<RunThrough>,
}
  claim is_staging_of(@play, @outline)
  claim 3 <= @play.draft.tokens.size <= 14 and @play.cast().size <= 6

pub fn Outline.survey(self) -> Survey {
  claim if succeeds { result.outline == self }

  play = @play()
  Survey { outline: self, play, runs: endings.run_throughs_of(play) }
}

// A play that may be put on. Only `Survey.vet` makes one.
pub type Puzzle {
  pub readonly outline: Outline,
  pub readonly play: Play,
  pub readonly ending_count: Int,
  winners: List<RunThrough>,
}
  claim is_staging_of(@play, @outline)
  claim 3 <= @play.draft.tokens.size <= 14 and @play.cast().size <= 6
  claim 1 <= @outline.wishes.size <= 3
  claim every at, wish in @outline.wishes { not @outline.wishes[..at].has(wish) }
  // Some punctuation solves it, but the draft doesn't.
  claim @winners.size > 0
  claim every winner in @winners {
    endings.wins(winner, @outline.wishes) and solves(winner.script, @play, @outline.wishes)
  }
  claim not solves(@play.draft, @play, @outline.wishes)

pub fn Survey.vet(self) -> Puzzle {
  claim if succeeds { result.outline == @outline }

  // No wish could help a play that has no ending, so that's said first.
  if @runs.is_empty() {
    fail Refusal.no_ending(
      @play.perform(@play.draft).stop else panic("the search missed the draft")
    )
  }

  check_wishes(@play, @outline.wishes)
  winners = winners_among(@runs, @play, @outline.wishes)
  if winners.is_empty() { fail Refusal.ungrantable }
  if @play.perform(@play.draft).grants(@outline.wishes) { fail Refusal.already_granted }
  check_title(@outline.title)
  ending_count = endings.one_for_each_ending(@runs).size
  Puzzle { outline: @outline, play: @play, ending_count, winners }
}

pub fn vet(outline: Outline) -> Puzzle {
  claim if succeeds { result.outline == outline }

  outline.survey().vet()
}

pub fn Outline.puzzle(self) -> Puzzle? {
  vet(self) catch _ { return none }
}

pub fn Outline.is_playable(self) -> Bool { @puzzle() is not none }

pub fn Puzzle.hint(self, script: Script, pins: [Int]) -> Hint? {
  require script.has_words_of(@play.draft)
  claim never panics

  // The prompter is content only with a script that solves the play. After a change, it's one mark
  // nearer to the nearest solution that keeps the pins, so the hints can't go round in circles.
  claim if result is none { solves(script, @play, @outline.wishes) }
  claim if result is some(:change(step)) {
    any goal in @winners {
      endings.is_step_toward(script, goal.script, step)
        and endings.keeps_pins(script, goal.script, pins)
        and every other in @winners {
          if endings.keeps_pins(script, other.script, pins) {
            endings.distance(script, goal.script) <= endings.distance(script, other.script)
          }
        }
    }
  }

  claim if result is some(:unpin(gap)) {
    pins.has(gap) and every goal in @winners { not endings.keeps_pins(script, goal.script, pins) }
  }

  prove every goal in @winners {
    if endings.distance(script, goal.script) == 0 { script == goal.script }
  } by {
    endings.no_distance_means_the_same(script, goal.script)
  }

  endings.hint(script, pins, @winners, @outline.wishes)
}
