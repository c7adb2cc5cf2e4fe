import ./helpers { written }
import ./season { plays }

test "each play keeps its own latest punctuation" {
  var progress = Progress {}
  progress.keep_script(plays[0], written("guards. cook duck king guards crown duck."))
  progress.keep_script(plays[1], nights[3].solution)
  progress.keep_script(plays[0], nights[0].solution)
  expect plays.map(play => progress.script_for(play))
    == [nights[0].solution, nights[3].solution, plays[2].draft, plays[3].draft, plays[4].draft]
}

test "saved words that are out of order, and nights that don't exist, are ignored" {
  progress = Progress {
    night: 15,
    pleased: [-1, 2, 2, 15],
    scripts: ["cook guards duck king guards crown duck.", "?"],
  }

  expect progress.script_for(plays[0]) == plays[0].draft
  expect progress.tonight() == 0 and progress.pleased_count() == 1
}

test "the next night is the next that hasn't been pleased" {
  expect Progress { night: 3, pleased: [3, 4] }.next_night() == 5
  expect Progress { night: 14, pleased: [0, 14] }.next_night() == 1
  expect Progress { night: 2, pleased: List.filled_by(15, night => night) }.next_night() is none
}
