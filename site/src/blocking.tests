import ./helpers { written }
import ./narration
import ./script
import ./season { nights, plays }
import ./endings

fn left_to_right(opening: [stage.Fact], text: Str) -> List<Actor> {
  show = performance.perform(stage.set_up(opening), written(text))
  last = show.beats.size - 1
  scene = Scene {
    cast: [:king, :cook, :duck, :guards],
    stage: show.stage_at(last),
    beat: show.beats[last],
  }

  scene.cast.sorted_by(actor => scene.pose_of(actor).x)
}

test "doers go up to their target, and a guardian steps in between" {
  expect left_to_right([], "guards cook king.") == [:king, :guards, :cook, :duck]
  expect left_to_right([], "king hounds guards.") == [:cook, :duck, :king, :guards]
  expect left_to_right([], "duck guards king. guards cook king.") == [:king, :duck, :guards, :cook]
  expect left_to_right([:is_in(:duck, :cage)], "guards free duck.")
    == [:duck, :guards, :king, :cook]
}

fn is_inside(bay: Bay, pose: Pose) -> Bool { bay.left + 41.0 < pose.x < bay.right() - 41.0 }

fn is_in_its_place(scene: Scene, actor: Actor) -> Bool {
  pose = scene.pose_of(actor)
  match scene.stage.place_of(actor) {
    :boards => scene.cage().right() + 52.0 < pose.x < scene.pot().left - 52.0
    :cage => is_inside(scene.cage(), pose)
    :pot => is_inside(scene.pot(), pose)
    :wings => is_inside(scene.wings(), pose) or (pose.x > 910.0 and pose.y < 200.0)
  }
}

test "wherever six actors are, each is in its place, and all who aren't free have a berth to themselves" {
  cast: List<Actor> = [:cook, :duck, :guards, :fools, :hounds, :bears]
  for number in 0..4.pow(6) {
    places = List.filled_by(6, at => stage.Fact.is_in(cast[at], Place.all[number / 4.pow(at) % 4]))
    scene = Scene { cast, stage: stage.set_up(places) }
    expect scene.cage().left > 60.0 and scene.cage().right() < scene.pot().left
    expect scene.pot().right() < scene.wings().left and scene.wings().right() < 940.0
    for actor in cast {
      pose = scene.pose_of(actor)
      expect is_in_its_place(scene, actor)
      if scene.stage.place_of(actor) == :boards { continue }
      neighbors = cast.filter(other => other != actor).map(other => scene.pose_of(other))
      expect neighbors.all(it => (it.x - pose.x).abs() >= 84.0 or (it.y - pose.y).abs() > 150.0)
    }
  }
}

test "in every solution, each actor is drawn in its place, and no two share a spot" {
  for night in nights {
    play = plays[night.play]
    for beat in play.perform(night.solution).beats {
      scene = Scene { cast: play.cast(), stage: beat.after, beat }
      poses = scene.cast.map(actor => scene.pose_of(actor))
      for at, pose in poses {
        expect poses.count(other => other.x == pose.x and other.y == pose.y) == 1
        expect is_in_its_place(scene, scene.cast[at])
      }
    }
  }
}

test "any punctuation of any play can be staged and narrated" (
  play_number: u8,
  changes: List<(u8, script.Mark)>,
) {
  play = plays[Int(play_number) % plays.size]
  var changed = copy play.draft
  for (gap, mark) in changes { changed.set_mark(Int(gap) % changed.tokens.size, mark) }
  show = play.perform(changed)
  for at, beat in show.beats {
    expect narration.of_beat(beat).ends_with(".")
    for stage in [show.stage_at(at), beat.after] {
      scene = Scene { cast: play.cast(), stage, beat }
      expect scene.cast.all(actor => 0.0 < scene.pose_of(actor).x < 1000.0)
    }
  }

  if show.stop is some(stop) { expect narration.of_reason(stop.reason).ends_with(".") }
}

test "every way through a long play of your own can be staged and narrated" {
  draft = written(
    each(
      "seal guards fools hounds duck guards crown cook fools seal hounds cook guards duck.",
      "duck guards crown hounds cook fools seal duck hounds seal cook fools guards duck.",
    )
  )
  play = season.Play { ..plays[0], opening: [:has(:duck, :crown)], draft }
  runs = endings.run_throughs_of(play)
  expect not runs.is_empty()
  for run in runs {
    for beat in play.perform(run.script).beats {
      scene = Scene { cast: play.cast(), stage: beat.after, beat }
      expect scene.cast.all(actor => is_in_its_place(scene, actor))
      expect (narration.of_foil(beat) is not none) == (beat.effect is :blocked(_, _) | :missed(_))
    }
  }
}
