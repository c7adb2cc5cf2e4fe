// The strip under the stage, which says what's happening and has the button for what comes next.
import icons { Icon }
import ./house
import ./narration
import ./performance { Verdict }
import ./playback
import ./saved_season
import ./sightlines
import ./stage

pub view Surtitle(on.end_of_season) {
  live is_triumph = playback.verdict is some(:triumph)

  <div class="surtitle">
    <p id="narration" role="status">
      if playback.verdict is some(verdict) {
        <Outcome verdict={verdict}/>
      } else if playback.beat is some(beat) {
        {narration.of_beat(beat)}
      } else if playback.phase is :prompting(hint) {
        <strong>"The prompter whispers:"</strong>
        " “{narration.of_hint(house.script, hint)}”"
      } else if playback.is_playing {
        "Places, everyone…"
      } else {
        {house.play.blurb}
      }
    </p>

    if @is_triumph {
      if house.own_id is not none {
        <button class="call" on.click={go_back_to_season()}>"Back to the season"</button>
      } else if saved_season.progress.next_night() is some(next) {
        <button class="call" on.click={go_on_to(next)}>
          "Next night"<Icon name={icons.arrow_right}/>
        </button>
      } else {
        <button class="call" on.click={on.end_of_season()}>"Take a bow"</button>
      }
    }

    // This is one button throughout, so that it keeps the focus.
    <button id="perform" class="call" class.encore={@is_triumph} on.click={perform_or_skip()}>
      if playback.is_playing {
        <Icon name={icons.fast_forward}/>"Skip to the end"
      } else {
        <Icon name={icons.play}/><span class.sr-only={@is_triumph}>"Perform"</span>
      }
    </button>
  </div>
}

fn perform_or_skip() {
  if playback.phase is :prompting(_) { sightlines.show_stage() }
  if playback.is_playing { playback.skip_to_end() } else { playback.perform() }
}

fn go_on_to(night: Int) {
  house.go_to_night(night)
  Window.focus("perform")
}

fn go_back_to_season() {
  house.go_to_season()
  Window.focus("perform")
}

view Outcome(verdict: Verdict) {
  match verdict {
    :triumph => { <strong>"Bravo!"</strong> " “{house.bill.audience.review}”" }
    :wrong_ending => {
      <strong class="flop">"Not the ending they wanted."</strong>
      " {narration.of_facts(stage.facts_of(playback.scene.stage))}"
    }
    :stopped(reason) => {
      <strong class="flop">"The play stops."</strong> " {narration.of_reason(reason)}"
    }
  }
}
