// Works out a whole performance in advance. The page only plays it back.
import ./grammar { Deed, Nonsense }
import ./rulebook
import ./script { Script, Sentence, Token }
import ./stage { Effect, Fact, Obstacle, Stage }

pub type Direction = deed(Deed) | nonsense(Nonsense)

// `line` counts the script's sentences from 0.
pub data Cue { line: Int, direction: Direction }

pub data Beat { line: Int, deed: Deed, effect: Effect, after: Stage }

pub type Reason = nonsense(Nonsense) | impossible(Deed, Obstacle)

pub data Stop { line: Int, reason: Reason }

// With no stop, the play ran to its end.
pub data Performance { opening: Stage, beats: List<Beat>, stop: Stop? }

// What a sentence says: its deeds, or else just why it's nonsense.
spec fn said_by(sentence: [Token]) -> [Direction] {
  if sentence.size == 0 { return [] }
  clause = grammar.parse(sentence) catch nonsense { return [:nonsense(nonsense)] }
  grammar.deeds_in(clause).map(deed => Direction.deed(deed))
}

// What the sentences say, one after another, each under its own line's number.
pub spec fn cues_in(sentences: [Sentence]) -> [Cue] {
  last = sentences.last() else return []
  line = sentences.size - 1
  cues_in(sentences[..line]) + said_by(last.tokens).map(direction => Cue { line, direction })
}

// All that the script's sentences say to do, in order.
pub fn cues_of(script: Script) -> List<Cue> {
  claim result == cues_in(script.sentences())
  claim result.map(cue => cue.direction)
    == script.sentences().flat_map(sentence => said_by(sentence.tokens))

  var cues = List<Cue>()
  for line, sentence in script.sentences() {
    cues.append(directions_of(sentence.tokens).map(direction => Cue { line, direction }))
  }

  cues
}

fn directions_of(sentence: [Token]) -> List<Direction> {
  require sentence.size > 0
  claim result == said_by(sentence)

  clause = grammar.parse(sentence) catch nonsense { return [:nonsense(nonsense)] }
  clause.deeds().map(deed => Direction.deed(deed))
}

fn beat_of(before: Stage, line: Int, deed: Deed) -> Beat {
  claim if succeeds {
    result.line == line and result.deed == deed and is_by_the_book(result, before)
  }

  claim if fails obstacle { rulebook.is_in_the_way(before, deed, obstacle) }

  var after = before
  effect = after.act(deed)
  Beat { line, deed, effect, after }
}

fn stage_after(opening: Stage, beats: [Beat], count: Size) -> Stage {
  require count <= beats.size
  claim if count == 0 { identical(result, opening) }
  claim if count > 0 { identical(result, beats[count - 1].after) }

  if count == 0 { opening } else { beats[count - 1].after }
}

spec fn is_by_the_book(beat: Beat, before: Stage) -> Bool {
  rulebook.is_possible(before, beat.deed)
    and rulebook.is_stage_after(before, beat.deed, beat.after)
    and rulebook.is_effect_of(before, beat.deed, beat.effect)
}

// The beat is what comes of following the cue on that stage.
spec fn follows(beat: Beat, cue: Cue, before: Stage) -> Bool {
  beat.line == cue.line
    and cue.direction == :deed(beat.deed)
    and is_by_the_book(beat, before)
    and if beat_of(before, cue.line, beat.deed) returns expected {
      identical(beat, expected)
    } else {
      false
    }
}

// The cue can't be followed on that stage, and the stop says why.
spec fn explains(stop: Stop, cue: Cue, before: Stage) -> Bool {
  stop.line == cue.line and match stop.reason {
    :nonsense(nonsense) => cue.direction == :nonsense(nonsense)
    :impossible(deed, obstacle) => cue.direction == :deed(deed)
      and rulebook.is_in_the_way(before, deed, obstacle)
      and (if beat_of(before, cue.line, deed) fails found { found == obstacle } else { false })
  }
}

// From the opening, the actors follow the cues in order, skip none, and do nothing else. The play
// ends early only at a cue that can't be followed, and then it gives the reason.
pub spec fn is_performance_of(show: Performance, opening: Stage, cues: [Cue]) -> Bool {
  (beats, count) = (show.beats, show.beats.size)
  identical(show.opening, opening)
    and count <= cues.size
    and (every at, beat in beats { follows(beat, cues[at], stage_after(opening, beats, at)) })
    and match show.stop {
      none => count == cues.size
      some(stop) =>
        count < cues.size and explains(stop, cues[count], stage_after(opening, beats, count))
    }
}

fn follow(opening: Stage, cues: [Cue]) -> Performance {
  claim is_performance_of(result, opening, cues)

  var beats = List<Beat>()
  for at, cue in cues {
    match cue.direction {
      :nonsense(nonsense) => {
        return Performance {
          opening,
          beats,
          stop: Stop { line: cue.line, reason: :nonsense(nonsense) },
        }
      }
      :deed(deed) => {
        beat = beat_of(stage_after(opening, beats, at), cue.line, deed) catch obstacle {
          return Performance {
            opening,
            beats,
            stop: Stop { line: cue.line, reason: :impossible(deed, obstacle) },
          }
        }

        beats.push(beat)
      }
    }
  }

  Performance { opening, beats, stop: none }
}

pub fn perform(opening: Stage, script: Script) -> Performance {
  claim is_performance_of(result, opening, cues_in(script.sentences()))
  claim never panics

  follow(opening, cues_of(script))
}

// The stage after one sentence, or none if the play would stop there.
pub fn rehearse(before: Stage, sentence: [Token]) -> Stage? {
  require sentence.size > 0

  // It's quicker than a performance of the sentence, but ends in just the same way.
  spec cues = said_by(sentence).map(direction => Cue { line: 0, direction })
  claim every show: Performance {
    if is_performance_of(show, before, cues) {
      if show.stop is none {
        result is some(after) and identical(after, show.last_stage())
      } else {
        result is none
      }
    }
  }

  clause = grammar.parse(sentence) catch _ { return none }
  var stage = before
  for at, deed in clause.deeds() {
    invariant every show: Performance {
      if is_performance_of(show, before, cues) {
        at <= show.beats.size and identical(stage, stage_after(before, show.beats, at))
      }
    }

    _ = stage.act(deed) catch _ { return none }
  }

  stage
}

// The stage after the first `count` beats.
pub fn Performance.stage_at(self, count: Size) -> Stage {
  require count <= @beats.size
  claim identical(result, if count == 0 { @opening } else { @beats[count - 1].after })

  stage_after(@opening, @beats, count)
}

pub fn Performance.last_stage(self) -> Stage {
  claim identical(result, if @beats.last() is some(beat) { beat.after } else { @opening })

  @stage_at(@beats.size)
}

// A play that stops pleases nobody, however the stage looks by then.
pub fn Performance.grants(self, wishes: [Fact]) -> Bool {
  claim result == (@stop is none and every wish in wishes { @last_stage().shows(wish) })

  ending = @last_stage()
  @stop is none and wishes.all(wish => ending.shows(wish))
}

pub type Verdict = triumph | wrong_ending | stopped(Reason)

pub fn Performance.verdict(self, wishes: [Fact]) -> Verdict {
  claim (result == :triumph)
    == (@stop is none and every wish in wishes { @last_stage().shows(wish) })
  claim (result is :stopped(_)) == (@stop is not none)
  claim if @stop is some(stop) { result == :stopped(stop.reason) }

  if @stop is some(stop) { return :stopped(stop.reason) }
  if @grants(wishes) { :triumph } else { :wrong_ending }
}
