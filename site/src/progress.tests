import ./helpers { written }
import ./season { plays }

test "each play keeps its own latest punctuation" {
  var progress = Progress {}
  progress.keep_script(plays[0], written("guards. cook duck king guards crown duck."))
  progress.keep_script(plays[1], nights[3].solution)
  progress.keep_script(plays[0], nights[0].solution)
  expect plays.map(play => progress.script_for(play))
    == [nights[0].solution, nights[3].solution, plays[2].draft, plays[3].draft, plays[4].draft]
}

test "saved words that are out of order, and nights that don't exist, are ignored" {
  progress = Progress {
    night: 15,
    pleased: [-1, 2, 2, 15],
    scripts: ["cook guards duck king guards crown duck.", "?"],
  }

  expect progress.script_for(plays[0]) == plays[0].draft
  expect progress.tonight() == 0 and progress.pleased_count() == 1
}

test "the next night is the next that hasn't been pleased" {
  expect Progress { night: 3, pleased: [3, 4] }.next_night() == 5
  expect Progress { night: 14, pleased: [0, 14] }.next_night() == 1
  expect Progress { night: 2, pleased: List.filled_by(15, night => night) }.next_night() is none
}

test "every ending of every play gets one postcard, however often it's seen" {
  var progress = Progress { album: ["?", "guards duck."] }
  for number, play in plays {
    for reading in endings.readings_by_play[number] {
      progress.add_to_album(play, reading.script)
      progress.add_to_album(play, reading.script)
    }
  }

  expect plays.map(play => progress.album_of(play).size) == [5, 5, 10, 16, 16]
  expect progress.album.size == 2 + 52
}

test "a postcard that was saved twice, or whose play stops, isn't shown" {
  (draft, nonsense) = (plays[0].draft.text(), "guards cook duck king guards crown duck.")
  progress = Progress { album: [nonsense, draft, draft] }
  expect progress.album_of(plays[0]).map(reading => reading.script.text()) == [draft]
}
