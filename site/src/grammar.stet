// A sentence runs along three tracks: who acts, what they do, and to whom. A comma keeps the next
// word on the same track, a blank drops it to the next track, and a period starts over.
import ./script { Token, is_sentence }
import ./words { Thing, Verb, Word }

pub table Track | label: Str {
  doers         | "who"
  actions       | "does"
  targets       | "to whom"
  derailed      | "off the rails"
}

// The track of the word at `at` in a sentence.
pub fn track_of(sentence: [Token], at: Size) -> Track {
  require at <= sentence.size
  claim never panics

  match sentence[..at].count(token => token.mark == :blank) {
    0 => :doers
    1 => :actions
    2 => :targets
    else => :derailed
  }
}

pub data Clause { doers: List<Thing>, actions: List<Verb>, targets: List<Thing> }
  where doers.size > 0

pub type Flaw =
  | not_a_thing
  | not_an_action
  | no_action
  | needs_one_doer
  | needs_several_doers
  | needs_a_target
  | takes_no_target
  | repeated
  | runs_on

// Why a sentence can't be read. `at` is the position in it of the word that's to blame.
pub data Nonsense { at: Int, word: Word, flaw: Flaw }

spec fn words_of(clause: Clause) -> [Word] {
  clause.doers.map(thing => thing.word())
    + clause.actions.map(verb => verb.word)
    + clause.targets.map(thing => thing.word())
}

// All that can be wrong with the word at `at`. A word may have several of these flaws.
pub spec fn has_flaw(sentence: [Token], at: Size, flaw: Flaw) -> Bool {
  if at >= sentence.size { return false }
  (word, track) = (sentence[at].word, track_of(sentence, at))
  last_track = track_of(sentence, sentence.size - 1)
  action = if track == :actions { word.verb } else { none }
  match flaw {
    :not_a_thing => track is :doers | :targets and word.thing is none
    :not_an_action => track == :actions and word.verb is none
    :no_action => track == :doers and at == sentence.size - 1
    :needs_one_doer => action is some(verb) and not verb.is_plural and has_several_doers(sentence)
    :needs_several_doers =>
      action is some(verb) and verb.is_plural and not has_several_doers(sentence)
    :needs_a_target => action is some(verb) and verb.takes_target and last_track == :actions
    :takes_no_target =>
      action is some(verb) and not verb.takes_target and sentence[at].mark == :blank
    :repeated => any earlier in 0..at {
      sentence[earlier].word == word and track_of(sentence, earlier) == track
    }
    :runs_on => track == :derailed
  }
}

spec fn has_several_doers(sentence: [Token]) -> Bool {
  first = sentence.first() else return false
  first.mark == :comma or (first.word.thing is some(thing) and thing.is_plural())
}

pub spec fn is_fair_blame(sentence: [Token], nonsense: Nonsense) -> Bool {
  0 <= nonsense.at < sentence.size
    and nonsense.word == sentence[nonsense.at].word
    and has_flaw(sentence, nonsense.at, nonsense.flaw)
}

// Each track has the words from where the one above it ends to where it ends.
spec fn are_tracks(sentence: [Token], doers_end: Int, actions_end: Int, targets_end: Int) -> Bool {
  every at in 0..sentence.size {
    track_of(sentence, at)
      == if at < doers_end {
        :doers
      } else if at < actions_end {
        :actions
      } else if at < targets_end {
        :targets
      } else {
        :derailed
      }
  }
}

pub fn parse(sentence: [Token]) -> Clause {
  require sentence.size > 0
  claim never panics

  // A sentence is nonsense just when one of its words has a flaw, and such a word gets the blame.
  claim if is_sentence(sentence) and succeeds {
    every at in 0..sentence.size {
      every flaw: Flaw { not has_flaw(sentence, at, flaw) }
    }
  }

  claim if is_sentence(sentence) and fails nonsense { is_fair_blame(sentence, nonsense) }

  // Each word is read on the track that's drawn for it.
  claim if is_sentence(sentence) and succeeds {
    are_tracks(sentence, result.doers.size, result.doers.size + result.actions.size, sentence.size)
  }

  // The clause uses every word of the sentence once, in its order, and no other.
  claim if succeeds { words_of(result) == sentence.map(token => token.word) }

  // The lists change at blanks, and only commas are passed over inside them.
  claim if succeeds {
    every at in 0..sentence.size - 1 {
      (sentence[at].mark != :comma)
        == (at + 1 == result.doers.size or at + 1 == result.doers.size + result.actions.size)
    }
  }

  doers_end = list_end(sentence, 0)
  actions_end = list_end(sentence, doers_end)
  targets_end = list_end(sentence, actions_end)
  prove if is_sentence(sentence) { are_tracks(sentence, doers_end, actions_end, targets_end) }

  doers = read_things(sentence, 0, doers_end)
  if doers_end == sentence.size { fail blame(sentence, doers_end - 1, :no_action) }
  actions = read_actions(sentence, doers_end, actions_end, are_several(doers))
  check_for_targets(sentence, doers_end, actions, has_targets: actions_end < sentence.size)
  targets = read_things(sentence, actions_end, targets_end)
  if targets_end < sentence.size { fail blame(sentence, targets_end, :runs_on) }
  Clause { doers, actions, targets }
}

pub fn are_several(things: [Thing]) -> Bool {
  things.size > 1 or things.any(thing => thing.is_plural())
}

// Where the list of words that begins at `from`, and is joined by commas, ends.
fn list_end(sentence: [Token], from: Size) -> Size {
  require from <= sentence.size
  claim result <= sentence.size and (from < result or from == sentence.size)
  claim every at in from..result - 1 { sentence[at].mark == :comma }
  claim result == sentence.size or sentence[result - 1].mark != :comma

  for at in from..sentence.size {
    if sentence[at].mark != :comma { return at + 1 }
  }

  sentence.size
}

// The word at `at` has already come in the list that begins at `from`.
spec fn is_repeat(sentence: [Token], from: Size, at: Size) -> Bool {
  at < sentence.size and any earlier in from..at { sentence[earlier].word == sentence[at].word }
}

fn read_things(sentence: [Token], from: Size, to: Size) -> List<Thing> {
  require from <= to <= sentence.size
  claim if succeeds { result.size == to - from }
  claim if succeeds {
    result.map(thing => thing.word()) == sentence[from..to].map(token => token.word)
  }

  claim if succeeds {
    every at in from..to {
      sentence[at].word.thing == some(result[at - from]) and not is_repeat(sentence, from, at)
    }
  }

  claim if fails nonsense {
    from <= nonsense.at < to
      and nonsense.word == sentence[nonsense.at].word
      and match nonsense.flaw {
        :not_a_thing => nonsense.word.thing is none
        :repeated => is_repeat(sentence, from, nonsense.at)
        else => false
      }
  }

  var things = List<Thing>()
  for at in from..to {
    thing = sentence[at].word.thing else fail blame(sentence, at, :not_a_thing)
    if things.has(thing) { fail blame(sentence, at, :repeated) }
    things.push(thing)
  }

  things
}

fn read_actions(sentence: [Token], from: Size, to: Size, by_several: Bool) -> List<Verb> {
  require from <= to <= sentence.size
  claim if succeeds { result.size == to - from }
  claim if succeeds {
    result.map(verb => verb.word) == sentence[from..to].map(token => token.word)
  }

  claim if succeeds {
    every at in from..to {
      sentence[at].word.verb == some(result[at - from])
        and result[at - from].is_plural == by_several
        and not is_repeat(sentence, from, at)
    }
  }

  claim if fails nonsense {
    from <= nonsense.at < to
      and nonsense.word == sentence[nonsense.at].word
      and match nonsense.flaw {
        :not_an_action => nonsense.word.verb is none
        :needs_one_doer => by_several and nonsense.word.verb is some(verb) and not verb.is_plural
        :needs_several_doers =>
          not by_several and nonsense.word.verb is some(verb) and verb.is_plural
        :repeated => is_repeat(sentence, from, nonsense.at)
        else => false
      }
  }

  var actions = List<Verb>()
  for at in from..to {
    verb = sentence[at].word.verb else fail blame(sentence, at, :not_an_action)
    if verb.is_plural and not by_several { fail blame(sentence, at, :needs_several_doers) }
    if by_several and not verb.is_plural { fail blame(sentence, at, :needs_one_doer) }
    if actions.has(verb) { fail blame(sentence, at, :repeated) }
    actions.push(verb)
  }

  actions
}

// Targets are shared by all the actions that take one, and the action next to them has to.
fn check_for_targets(sentence: [Token], from: Size, actions: [Verb], has_targets: Bool) {
  for offset, verb in actions {
    if verb.takes_target and not has_targets {
      fail blame(sentence, from + offset, :needs_a_target)
    }

    if has_targets and offset == actions.size - 1 and not verb.takes_target {
      fail blame(sentence, from + offset, :takes_no_target)
    }
  }
}

fn blame(sentence: [Token], at: Int, flaw: Flaw) -> Nonsense {
  Nonsense { at, word: sentence[at].word, flaw }
}

// One action by all of a clause's doers, to at most one of its targets.
pub data Deed { doers: List<Thing>, verb: Verb, target: Thing? } where doers.size > 0

pub spec fn deeds_in(clause: Clause) -> [Deed] {
  clause.actions.flat_map(verb => deeds_for(clause, verb))
}

spec fn deeds_for(clause: Clause, verb: Verb) -> [Deed] {
  if verb.takes_target {
    clause.targets.map(target => Deed { doers: clause.doers, verb, target })
  } else {
    [Deed { doers: clause.doers, verb, target: none }]
  }
}

// The actions are taken in turn, and each is done to the targets in turn.
pub fn Clause.deeds(self) -> List<Deed> {
  claim result == deeds_in(self)
  claim never panics

  // No deed is made up, and a deed has a target just when its action takes one.
  claim every deed in result {
    deed.doers == @doers
      and @actions.has(deed.verb)
      and (deed.target is not none) == deed.verb.takes_target
      and (if deed.target is some(target) { @targets.has(target) })
  }

  // No deed is left out.
  claim every verb in @actions {
    if verb.takes_target {
      every target in @targets { result.has(Deed { doers: @doers, verb, target }) }
    } else {
      result.has(Deed { doers: @doers, verb, target: none })
    }
  }

  @actions.flat_map(verb => @deeds_of(verb))
}

fn Clause.deeds_of(self, verb: Verb) -> List<Deed> {
  claim result == deeds_for(self, verb)

  if not verb.takes_target { return [Deed { doers: @doers, verb, target: none }] }
  @targets.map(target => Deed { doers: @doers, verb, target })
}
