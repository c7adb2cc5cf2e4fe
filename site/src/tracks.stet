// The railway under the script, which shows how each word is being read.
import icons { Icon }
import ./cutouts { Portrait }
import ./grammar { Track }
import ./script { Mark }
import ./words { Verb, Word }

// The stretch under a word, with a station that shows the word's meaning on that track.
pub view Station(word: Word, track: Track, is_blamed: Bool) {
  <div class="stretch" data-track={track.name} aria-hidden="true">
    <div class="rail" style.translate="0 {Int(track) * 100}%">
      <div class="station" class.blamed={is_blamed}>
        match (track, word.thing, word.verb) {
          (:doers | :targets, some(thing), _) => <Portrait thing={thing}/>
          (:actions, _, some(verb)) => <VerbIcon verb={verb}/>
          else => "?"
        }
      </div>
    </div>
  </div>
}

// The stretch under a gap, where the mark sets the points.
pub view Points(track: Track, mark: Mark) {
  y = 5 + 10 * Int(track)

  <svg
    class="stretch points"
    data-track={track.name}
    viewBox="0 0 10 30"
    preserveAspectRatio="none"
    aria-hidden="true"
  >
    if track != :derailed {
      match mark {
        :comma => <path d="M0 {y} H10"/>
        :blank => <path d="M0 {y} C6 {y} 4 {y + 10} 10 {y + 10}"/>
        :period => <path d="M0 {y} H4 m0 -3 v6"/>
      }
    }
  </svg>
}

pub view Labels() {
  <div class="labels" aria-hidden="true">
    for track in [Track.doers, :actions, :targets] {
      <span data-track={track.name}>{track.label}</span>
    }
  </div>
}

pub view VerbIcon(verb: Verb) {
  match verb {
    :cook => <Icon name={icons.cooking_pot}/>
    :duck => <Icon name={icons.arrow_down_to_line}/>
    :seal => <Icon name={icons.lock}/>
    :crown => <Icon name={icons.crown}/>
    :free => <Icon name={icons.key_round}/>
    :guard => <Icon name={icons.shield}/>
    :fool => <Icon name={icons.arrow_left_right}/>
    :hound => <Icon name={icons.footprints}/>
    :bear => <Icon name={icons.hand}/>
    :ring => <Icon name={icons.bell}/>
  }
}
