// Works out a whole performance in advance. The page only plays it back.
import ./grammar { Deed, Nonsense }
import ./script { Script, Sentence, Token }
import ./stage { Effect, Fact, Obstacle, Stage }

pub type Direction = deed(Deed) | nonsense(Nonsense)

// `line` counts the script's sentences from 0.
pub data Cue { line: Int, direction: Direction }

pub data Beat { line: Int, deed: Deed, effect: Effect, after: Stage }

pub type Reason = nonsense(Nonsense) | impossible(Deed, Obstacle)

pub data Stop { line: Int, reason: Reason }

// With no stop, the play ran to its end.
pub data Performance { opening: Stage, beats: List<Beat>, stop: Stop? }

// What a sentence says: its deeds, or else just why it's nonsense.
spec fn said_by(sentence: [Token]) -> [Direction] {
  if sentence.size == 0 { return [] }
  clause = grammar.parse(sentence) catch nonsense { return [:nonsense(nonsense)] }
  grammar.deeds_in(clause).map(deed => Direction.deed(deed))
}

// What the sentences say, one after another, each under its own line's number.
pub spec fn cues_in(sentences: [Sentence]) -> [Cue] {
  last = sentences.last() else return []
  line = sentences.size - 1
  cues_in(sentences[..line]) + said_by(last.tokens).map(direction => Cue { line, direction })
}

// All that the script's sentences say to do, in order.
pub fn cues_of(script: Script) -> List<Cue> {
  claim result == cues_in(script.sentences())
  claim result.map(cue => cue.direction)
    == script.sentences().flat_map(sentence => said_by(sentence.tokens))

  var cues = List<Cue>()
  for line, sentence in script.sentences() {
    cues.append(directions_of(sentence.tokens).map(direction => Cue { line, direction }))
  }

  cues
}

fn directions_of(sentence: [Token]) -> List<Direction> {
  require sentence.size > 0
  claim result == said_by(sentence)

  clause = grammar.parse(sentence) catch nonsense { return [:nonsense(nonsense)] }
  clause.deeds().map(deed => Direction.deed(deed))
}

fn beat_of(before: Stage, line: Int, deed: Deed) -> Beat {
  var after = before
  effect = after.act(deed)
  Beat { line, deed, effect, after }
}

fn stage_after(opening: Stage, beats: [Beat], count: Size) -> Stage {
  require count <= beats.size

  if count == 0 { opening } else { beats[count - 1].after }
}

// The beat is what comes of following the cue on that stage.
spec fn follows(beat: Beat, cue: Cue, before: Stage) -> Bool {
  match cue.direction {
    :deed(deed) => if beat_of(before, cue.line, deed) returns expected {
      identical(beat, expected)
    } else {
      false
    }
    :nonsense(_) => false
  }
}

// The cue can't be followed on that stage, and the stop says why.
spec fn explains(stop: Stop, cue: Cue, before: Stage) -> Bool {
  stop.line == cue.line and match stop.reason {
    :nonsense(nonsense) => cue.direction == :nonsense(nonsense)
    :impossible(deed, obstacle) => cue.direction == :deed(deed)
      and (if beat_of(before, cue.line, deed) fails found { found == obstacle } else { false })
  }
}

fn follow(opening: Stage, cues: [Cue]) -> Performance {
  claim identical(result.opening, opening) and result.beats.size <= cues.size

  // The actors follow the cues in order, skip none, and do nothing else.
  claim every at, beat in result.beats {
    follows(beat, cues[at], stage_after(opening, result.beats, at))
  }

  // The play ends early only at a cue that can't be followed, and then it gives the reason.
  claim match result.stop {
    none => result.beats.size == cues.size
    some(stop) => result.beats.size < cues.size
      and explains(
        stop,
        cues[result.beats.size],
        stage_after(opening, result.beats, result.beats.size),
      )
  }

  var beats = List<Beat>()
  for at, cue in cues {
    match cue.direction {
      :nonsense(nonsense) => {
        return Performance {
          opening,
          beats,
          stop: Stop { line: cue.line, reason: :nonsense(nonsense) },
        }
      }
      :deed(deed) => {
        beat = beat_of(stage_after(opening, beats, at), cue.line, deed) catch obstacle {
          return Performance {
            opening,
            beats,
            stop: Stop { line: cue.line, reason: :impossible(deed, obstacle) },
          }
        }

        beats.push(beat)
      }
    }
  }

  Performance { opening, beats, stop: none }
}

pub fn perform(opening: Stage, script: Script) -> Performance { follow(opening, cues_of(script)) }

// The stage after one sentence, or none if the play would stop there.
pub fn rehearse(before: Stage, sentence: [Token]) -> Stage? {
  clause = grammar.parse(sentence) catch _ { return none }
  var stage = before
  for deed in clause.deeds() {
    _ = stage.act(deed) catch _ { return none }
  }

  stage
}

// The stage after the first `count` beats.
pub fn Performance.stage_at(self, count: Size) -> Stage { stage_after(@opening, @beats, count) }

pub fn Performance.last_stage(self) -> Stage { @stage_at(@beats.size) }

// A play that stops pleases nobody, however the stage looks by then.
pub fn Performance.grants(self, wishes: [Fact]) -> Bool {
  ending = @last_stage()
  @stop is none and wishes.all(wish => ending.shows(wish))
}

pub type Verdict = triumph | wrong_ending | stopped(Reason)

pub fn Performance.verdict(self, wishes: [Fact]) -> Verdict {
  claim (result == :triumph)
    == (@stop is none and every wish in wishes { @last_stage().shows(wish) })
  claim (result is :stopped(_)) == (@stop is not none)

  if @stop is some(stop) { return :stopped(stop.reason) }
  if @grants(wishes) { :triumph } else { :wrong_ending }
}
