// The pit band, which plays a few notes for each effect and verdict, unless the sound is off.
import browser
import storage
import ./performance { Verdict }
import ./stage { Effect }

const seconds_between_notes = 0.09

// All of the page's sound goes through this, so that a test can listen.
pub port Speaker {
  play(tune: [Int])

  // Cuts off whatever is still playing.
  hush()
}

live saved_mute = storage.slot("tonights-ending-muted", false)
pub live is_muted = @saved_mute.value

// A browser allows sound only after a click, so this is made for the first note.
var audio: AudioContext? = none

// Every note goes out through this, so that they can all be cut off at once.
var plug: GainNode? = none

pub fn toggle_sound() { @saved_mute.set(not @is_muted) }

// Another tab may be the one that turns the sound off.
task hush_when_muted {
  run while @is_muted

  Speaker.hush()
}

// A tune's notes are in semitones from concert A.
fn tune_of(effect: Effect) -> List<Int> {
  match effect {
    :ducked(_) => [3, -4]
    :rang(_) => [19, 19, 19]
    :guarded(_, _) => [-9, -2, -2]
    :gave(_, _) => [3, 7, 10, 15]
    :sent(_, :boards) => [-2, 3, 7, 10]
    :sent(_, :cage) => [-14, -15]
    :sent(_, :pot) => [7, 2, -3, -10]
    :sent(_, :wings) => [0, 2, 4, 6, 8]
    :traded(_, _) => [3, 10, 3, 10]
    :blocked(_, _) => [-12, -12]
    :missed(_) => [10, 9, 8]
  }
}

pub fn play_effect(effect: Effect) { strike_up(tune_of(effect)) }

pub fn play_verdict(verdict: Verdict) {
  match verdict {
    :triumph => strike_up([-2, 3, 7, 10, 10, 7, 10, 15, 15, 15])
    :wrong_ending => strike_up([-5, -5, -6, -6, -7, -7, -8, -8])
    :stopped(_) => strike_up([-9, -15])
  }
}

fn strike_up(tune: [Int]) {
  if not @is_muted { Speaker.play(tune) }
}

pub data WebAudio {}

pub WebAudio is Speaker {
  fn play(self, tune: [Int]) { sound_notes(tune) }

  fn hush(self) { pull_plug() }
}

fn sound_notes(tune: [Int]) {
  if @audio is none and window.supports("AudioContext") { @audio = AudioContext() }
  context = @audio else return
  outlet = @plug else GainNode(context)
  outlet.connect(context.destination)
  @plug = outlet
  for at, note in tune {
    start = context.current_time + F64(at) * seconds_between_notes
    tone = OscillatorNode(context, frequency: 440.0 * 2.0.pow(F64(note) / 12.0), type: :triangle)
    volume = GainNode(context)
    volume.gain.set_value_at_time(0.12, start)
    volume.gain.exponential_ramp_to_value_at_time(0.001, start + 0.5)
    tone.connect(volume)
    volume.connect(outlet)
    tone.start(start)
    tone.stop(start + 0.5)
  }
}

fn pull_plug() {
  if @plug.take() is some(outlet) { outlet.disconnect() }
}
