import ./helpers { written }
import ./narration
import ./script
import ./season { nights, plays }

fn left_to_right(opening: [stage.Fact], text: Str) -> List<Actor> {
  show = performance.perform(stage.set_up(opening), written(text))
  last = show.beats.size - 1
  scene = Scene {
    cast: [:king, :cook, :duck, :guards],
    stage: show.stage_at(last),
    beat: show.beats[last],
  }

  scene.cast.sorted_by(actor => scene.pose_of(actor).x)
}

test "doers go up to their target, and a guardian steps in between" {
  expect left_to_right([], "guards cook king.") == [:king, :guards, :cook, :duck]
  expect left_to_right([], "king hounds guards.") == [:cook, :duck, :king, :guards]
  expect left_to_right([], "duck guards king. guards cook king.") == [:king, :duck, :guards, :cook]
  expect left_to_right([:is_in(:duck, :cage)], "guards free duck.")
    == [:duck, :guards, :king, :cook]
}

test "in every solution, each actor is drawn in its place, and no two share a spot" {
  for night in nights {
    play = plays[night.play]
    for beat in play.perform(night.solution).beats {
      scene = Scene { cast: play.cast(), stage: beat.after, beat }
      poses = scene.cast.map(actor => scene.pose_of(actor))
      for at, pose in poses {
        expect poses.count(other => other.x == pose.x and other.y == pose.y) == 1
        match beat.after.place_of(scene.cast[at]) {
          :boards => expect 290.0 < pose.x < 710.0
          :cage => expect 90.0 < pose.x < 215.0
          :pot => expect 785.0 < pose.x < 905.0
          :wings => expect pose.x > 910.0
        }
      }
    }
  }
}

test "any punctuation of any play can be staged and narrated" (
  play_number: u8,
  changes: List<(u8, script.Mark)>,
) {
  play = plays[Int(play_number) % plays.size]
  var changed = copy play.draft
  for (gap, mark) in changes { changed.set_mark(Int(gap) % changed.tokens.size, mark) }
  show = play.perform(changed)
  for at, beat in show.beats {
    expect narration.of_beat(beat).ends_with(".")
    for stage in [show.stage_at(at), beat.after] {
      scene = Scene { cast: play.cast(), stage, beat }
      expect scene.cast.all(actor => 0.0 < scene.pose_of(actor).x < 1000.0)
    }
  }

  if show.stop is some(stop) { expect narration.of_reason(stop.reason).ends_with(".") }
}
