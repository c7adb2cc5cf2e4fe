// A play of the player's own, and the checks that stand between writing one and playing it.
import json { Json }
import unicode
import ./endings { Hint, Reading }
import ./script { Script }
import ./season { Backdrop, Play }
import ./stage { Fact }

pub const longest_title = 30
pub const fewest_words = 3
pub const most_words = 14
pub const most_actors = 6
pub const most_wishes = 3

// All that a playwright decides. It's what a link or a save holds, so it isn't trusted.
pub data Outline {
  title: Text,
  backdrop: Backdrop,
  draft: Text,
  opening: List<Fact>,
  wishes: List<Fact>,
}

pub Outline is Json

// The two differ in nothing but their titles and backdrops, and the order of their facts.
pub fn Outline.is_same_puzzle_as(self, other: Outline) -> Bool {
  script.parse(@draft) == script.parse(other.draft)
    and @opening_facts() == other.opening_facts()
    and @wishes.all(wish => other.wishes.has(wish))
    and other.wishes.all(wish => @wishes.has(wish))
}

fn Outline.opening_facts(self) -> List<Fact> { endings.ending_of(stage.set_up(@opening)) }

pub fn Outline.is_identical_to(self, other: Outline) -> Bool {
  @title == other.title and @backdrop == other.backdrop and @is_same_puzzle_as(other)
}

// Why a play can't be put on.
pub type Refusal =
  | unreadable_draft
  | too_few_words(Int)
  | too_many_words(Int)
  | too_many_actors(Int)
  | not_in_the_draft(Fact)
  | muddled_opening
  | no_wishes
  | too_many_wishes
  | repeated_wish
  | no_ending
  | ungrantable
  | already_granted
  | no_title
  | long_title

// The play without its wishes, if it's within the limits.
pub fn Outline.play(self) -> Play {
  draft = script.parse(@draft) else fail Refusal.unreadable_draft
  if draft.tokens.size < fewest_words { fail Refusal.too_few_words(draft.tokens.size) }
  if draft.tokens.size > most_words { fail Refusal.too_many_words(draft.tokens.size) }
  play = Play {
    title: @title,
    blurb: "This play isn’t in the season, but the rules are the same. Change the marks, and then perform it.",
    backdrop: @backdrop,
    opening: @opening,
    draft,
  }

  if play.cast().size > most_actors { fail Refusal.too_many_actors(play.cast().size) }
  check_names(play, @opening)
  set = stage.set_up(@opening)
  if not @opening.all(fact => set.shows(fact)) { fail Refusal.muddled_opening }
  play
}

fn check_names(play: Play, facts: [Fact]) {
  if facts.first_where(fact => not fact.is_about(play.cast(), play.props())) is some(stranger) {
    fail Refusal.not_in_the_draft(stranger)
  }
}

fn check_wishes(play: Play, wishes: [Fact]) {
  if wishes.is_empty() { fail Refusal.no_wishes }
  if wishes.size > most_wishes { fail Refusal.too_many_wishes }
  for at, wish in wishes {
    if wishes[..at].has(wish) { fail Refusal.repeated_wish }
  }

  check_names(play, wishes)
}

fn check_title(title: Str) {
  if title_length(title) > longest_title { fail Refusal.long_title }
  if unicode.trim_where(title, is_invisible).is_empty() { fail Refusal.no_title }
}

fn is_invisible(letter: Char) -> Bool {
  letter == ' ' or not unicode.is_printable(letter) or unicode.is_default_ignorable(letter)
}

// An accented letter or an emoji is one character, however it's encoded.
pub fn title_length(title: Str) -> Int { unicode.grapheme_count(title) }

// The readings that grant the wishes. Each is performed, so this doesn't take the search's word.
pub fn winners_among(readings: [Reading], play: Play, wishes: [Fact]) -> List<Reading> {
  readings.filter(
    reading => reading.grants(wishes)
      and reading.script.has_words_of(play.draft)
      and play.perform(reading.script).grants(wishes)
  )
}

// A play that may be put on. Only `vet` makes one.
pub type Puzzle {
  pub readonly outline: Outline,
  pub readonly play: Play,
  pub readonly ending_count: Int,
  winners: List<Reading>,
}

pub fn vet(outline: Outline) -> Puzzle {
  play = outline.play()
  check_wishes(play, outline.wishes)
  readings = endings.readings_of(play)
  winners = winners_among(readings, play, outline.wishes)
  if readings.is_empty() { fail Refusal.no_ending }
  if winners.is_empty() { fail Refusal.ungrantable }
  if play.perform(play.draft).grants(outline.wishes) { fail Refusal.already_granted }
  check_title(outline.title)
  Puzzle { outline, play, ending_count: endings.one_for_each_ending(readings).size, winners }
}

pub fn Outline.puzzle(self) -> Puzzle? {
  vet(self) catch _ { return none }
}

pub fn Outline.is_playable(self) -> Bool { @puzzle() is not none }

pub fn Puzzle.hint(self, script: Script) -> Hint? {
  endings.hint(script, @winners, @outline.wishes)
}
