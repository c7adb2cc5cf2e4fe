// Plays a performance back on the stage, beat by beat.
import ./band
import ./blocking { Scene }
import ./endings { Hint }
import ./house
import ./performance { Beat, Stop, Verdict }
import ./stage { Effect }

const time_to_take_places = 700ms
const time_to_approach = 800ms
const time_to_land = 1400ms

// A beat is acted in two halves: the doers approach, and then its effect lands.
pub type Phase =
  | writing
  | prompting(Hint?)
  | taking_places
  | approaching(beat: Size)
  | landing(beat: Size)
  | over

pub var phase = Phase.writing

// Any change to the script sets the phase back to writing, so a phase's beat is one of these.
pub live show = house.play.perform(house.script)

pub live is_playing = @phase is :taking_places | :approaching(_) | :landing(_)

pub live verdict: Verdict? = if @phase == :over {
  @show.verdict(house.bill.audience.wishes)
} else {
  none
}

pub live beat: Beat? = match @phase {
  :approaching(at) | :landing(at) => @show.beats.get(at)
  else => none
}

pub live effect: Effect? = if @phase is :landing(_) { @beat?.effect } else { none }

pub live scene = Scene {
  cast: house.play.cast(),
  stage: @show.stage_at(beats_landed()),
  beat: @beat,
}

// The sentence that's being acted, or at which the play stopped.
pub live current_line: Int? = if @phase == :over { @show.stop?.line } else { @beat?.line }

// What the audience has seen so far.
pub live landed_beats: List<Beat> = @show.beats[..beats_landed()]
pub live stop: Stop? = if @phase == :over { @show.stop } else { none }

fn beats_landed() -> Size {
  match @phase {
    :writing | :prompting(_) | :taking_places => 0
    :approaching(at) => at
    :landing(at) => at + 1
    :over => @show.beats.size
  }
}

pub action perform() {
  restart if running

  @phase = :taking_places
  await sleep(time_to_take_places)
  for at in 0..@show.beats.size {
    @phase = :approaching(at)
    await sleep(time_to_approach)
    @phase = :landing(at)
    if @effect is some(effect) { band.play_effect(effect) }
    await sleep(time_to_land)
  }

  finish()
}

pub fn skip_to_end() {
  perform.stop()
  finish()
}

fn finish() {
  @phase = :over
  if @verdict is some(verdict) { band.play_verdict(verdict) }
  house.reward(@verdict is some(:triumph))
}

pub fn clear_stage() {
  perform.stop()
  @phase = :writing
}

pub fn ask_prompter() {
  perform.stop()
  @phase = :prompting(house.bill.hint(house.script, house.pins))
}
