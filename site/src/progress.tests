import ./helpers { written }
import ./season { plays }

test "each play keeps its own latest punctuation" {
  var progress = Progress {}
  progress.keep_script(plays[0], written("guards. cook duck king guards crown duck."))
  progress.keep_script(plays[1], nights[3].solution)
  progress.keep_script(plays[0], nights[0].solution)
  expect plays.map(play => progress.script_for(play))
    == [nights[0].solution, nights[3].solution, plays[2].draft, plays[3].draft, plays[4].draft]
}

test "saved words that are out of order, and nights that don't exist, are ignored" {
  progress = Progress {
    night: 15,
    pleased: [-1, 2, 2, 15],
    scripts: ["cook guards duck king guards crown duck.", "?"],
  }

  expect progress.script_for(plays[0]) == plays[0].draft
  expect progress.tonight() == 0 and progress.pleased_count() == 1
}

test "the next night is the next that hasn't been pleased" {
  expect Progress { night: 3, pleased: [3, 4] }.next_night() == 5
  expect Progress { night: 14, pleased: [0, 14] }.next_night() == 1
  expect Progress { night: 2, pleased: List.filled_by(15, night => night) }.next_night() is none
}

test "every ending of every play gets one postcard, however often it's seen" {
  var progress = Progress { album: ["?", "guards duck."] }
  for number, play in plays {
    for run in endings.run_throughs_by_play[number] {
      progress.add_to_album(play, run.script)
      progress.add_to_album(play, run.script)
    }
  }

  expect plays.map(play => progress.album_of(play).size) == [5, 5, 10, 16, 16]
  expect progress.album.size == 2 + 52
}

test "a postcard that was saved twice, or whose play stops, isn't shown" {
  (draft, nonsense) = (plays[0].draft.text(), "guards cook duck king guards crown duck.")
  progress = Progress { album: [nonsense, draft, draft] }
  expect progress.album_of(plays[0]).map(run => run.script.text()) == [draft]
}

// The first play, with a pinned comma after its first word and a pinned blank after its second.
fn with_two_pins() -> Progress {
  var progress = Progress {}
  progress.set_mark(plays[0], 0, :comma)
  for gap in [0, 1] { progress.set_pin(plays[0], gap, true) }
  progress
}

test "a pinned mark or blank is neither set nor swapped, until its pin is out" {
  var progress = with_two_pins()
  for gap in [0, 1] {
    progress.set_mark(plays[0], gap, :period)
    progress.swap_marks(plays[0], gap, 2)
    progress.swap_marks(plays[0], 2, gap)
  }

  expect progress == with_two_pins()
  progress.set_pin(plays[0], 1, false)
  progress.swap_marks(plays[0], 2, 1)
  expect progress.script_for(plays[0]).text() == "guards, cook. duck king guards crown, duck."
}

test "a reset leaves the pins and their marks, and can't be made if nothing else has changed" {
  var progress = with_two_pins()
  expect not progress.can_reset(plays[0])
  progress.set_mark(plays[0], 5, :blank)
  expect progress.can_reset(plays[0])
  progress.reset(plays[0])
  expect progress == with_two_pins()
}

test "a postcard takes out its own play's pins, and no other's" {
  var progress = with_two_pins()
  progress.set_pin(plays[1], 3, true)
  progress.restore(plays[0], nights[2].solution)
  expect progress.script_for(plays[0]) == nights[2].solution
  expect plays.map(play => progress.pins_for(play)) == [[], [3], [], [], []]
}

test "saved pins that are in no gap are ignored, and one that was saved twice comes out at once" {
  var progress = json.decode<Progress>(
    `{"pins":{"guards cook duck king guards crown duck":[-1,2,6,2,99],"?":[0]}}`
  )
  expect Set.of(progress.pins_for(plays[0])) == Set.of([2]) and not progress.can_reset(plays[0])
  progress.set_pin(plays[0], 2, false)
  expect progress.pins_for(plays[0]).is_empty()
}
