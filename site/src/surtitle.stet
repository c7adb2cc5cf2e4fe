// The strip under the stage, which says what's happening and has the button for what comes next.
import icons { Icon }
import ./endings
import ./house
import ./narration
import ./performance { Verdict }

pub view Surtitle() {
  <div class="surtitle">
    <p role="status">
      if house.verdict is some(verdict) {
        <Outcome verdict={verdict}/>
      } else if house.beat is some(beat) {
        {narration.of_beat(beat)}
      } else if house.is_playing {
        "Places, everyone…"
      } else {
        "The words are fixed, but the punctuation is yours. Click the gaps below to change it."
      }
    </p>

    // This is one button throughout, so that it keeps the focus.
    <button
      class="call"
      on.click={if house.is_playing { house.skip_to_end() } else { house.perform() }}
    >
      if house.is_playing {
        <Icon name={icons.fast_forward}/>"Skip to the end"
      } else {
        <Icon name={icons.play}/>"Perform"
      }
    </button>
  </div>
}

view Outcome(verdict: Verdict) {
  match verdict {
    :triumph => { <strong>"Bravo!"</strong> " “{house.night.review}”" }
    :wrong_ending => {
      <strong class="flop">"Not the ending they wanted."</strong>
      " {narration.of_ending(endings.ending_of(house.scene.stage))}"
    }
    :stopped(reason) => {
      <strong class="flop">"The play stops."</strong> " {narration.of_reason(reason)}"
    }
  }
}
