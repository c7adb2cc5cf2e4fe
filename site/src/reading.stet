// The script's sentences, as the actors understand them, with notes on what came of them.
import ./grammar
import ./house
import ./narration
import ./playback
import ./script { Sentence }
import ./sightlines

// Returns the sentence's meaning, or else what's wrong with it, and which of those that is.
fn gloss(sentence: Sentence) -> (Text, Bool) {
  clause = grammar.parse(sentence.tokens) catch nonsense {
    return (narration.of_nonsense(nonsense), true)
  }

  (narration.of_clause(clause), false)
}

// What hasn't gone as a sentence says, so far.
fn notes_under(line: Int) -> List<Text> {
  var notes = playback.landed_beats.filter(beat => beat.line == line).filter_map(narration.of_foil)
  if playback.stop is some(stop) and stop.line == line {
    notes.push(narration.of_stop(stop.reason))
  }

  notes
}

pub view Reading() {
  task follow_the_play {
    run while playback.current_line is not none
    restart on playback.phase

    await next_draw()
    loop {
      sightlines.show_current_sentence()
      await Window.wait_for(["resize"])
    }
  }

  <section class="reading sheet">
    <h2>"The actors read it as"</h2>
    <ol tabindex="0" aria-label="The script’s sentences">
      for line, sentence in house.script.sentences() key line {
        (text, is_nonsense) = gloss(sentence)
        <li class.nonsense={is_nonsense} class.current={playback.current_line == some(line)}>
          {text}
          for at, note in notes_under(line) key at { <p class="note">{note}</p> }
        </li>
      }
    </ol>
  </section>
}
