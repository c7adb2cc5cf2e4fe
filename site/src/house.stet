// The page's state: which night or play it is, and how its script is punctuated.
import ./endings { Hint }
import ./own_plays
import ./playback
import ./progress { Progress }
import ./puzzle { Puzzle }
import ./saved_season
import ./script { Mark, Script }
import ./season { Night, nights, plays }
import ./stage { Fact }

pub data Audience { name: Text, request: Text, wishes: List<Fact>, review: Text }

fn audience_of(night: Night) -> Audience {
  Audience {
    name: night.audience,
    request: night.request,
    wishes: night.wishes,
    review: night.review,
  }
}

fn guests_at(own: Puzzle) -> Audience {
  Audience {
    name: "The Playwright’s Friends",
    request: "We were promised a different ending.",
    wishes: own.outline.wishes,
    review: "Author! Author!",
  }
}

live night = nights[saved_season.night_number]
live own_play = own_plays.showing?.puzzle
pub live own_id = own_plays.showing?.id

live progress = if @own_id is some(id) {
  own_plays.entries[id].progress
} else {
  saved_season.progress
}

pub live play = @own_play?.play else plays[@night.play]
pub live audience = if @own_play is some(own) { guests_at(own) } else { audience_of(@night) }
pub live script = @progress.script_for(@play)
pub live pins = @progress.pins_for(@play)
pub live can_reset = @progress.can_reset(@play)
pub live album = @progress.album_of(@play)
pub live ending_count = @own_play?.ending_count else endings.ending_counts[@night.play]
pub live has_star = @progress.has_star()

pub fn hint() -> Hint? {
  match @own_play {
    some(own) => own.hint(@script, @pins)
    none => endings.hint(@script, @pins, endings.run_throughs_by_play[@night.play], @night.wishes)
  }
}

// Saves what a performance of the script has earned.
pub fn reward(is_triumph: Bool) {
  (tonight, tonights_play, performed) = (@progress.tonight(), copy @play, copy @script)
  change_progress(it => {
    it.add_to_album(tonights_play, performed)
    if is_triumph { it.please(tonight) }
  })
}

// Changes the progress of the play that's showing, and of no other.
fn change_progress(change: pure fn(edit Progress)) {
  own = copy own_plays.showing else return saved_season.change(change)
  own_plays.change_progress(own, change)
}

pub fn go_to_night(number: Int) {
  saved_season.change(it => it.night = number)
  go_to_season()
}

pub fn go_to_season() { own_plays.go_to(none) }

pub fn restore(postcard: Script) {
  playback.clear_stage()
  tonights_play = copy @play
  change_progress(it => it.restore(tonights_play, postcard))
}

pub fn reset() {
  playback.clear_stage()
  tonights_play = copy @play
  change_progress(it => it.reset(tonights_play))
}

pub fn toggle_pin(gap: Int) {
  playback.clear_stage()
  (tonights_play, is_in) = (copy @play, not @pins.has(gap))
  change_progress(it => it.set_pin(tonights_play, gap, is_in))
}

// This edits the script that's saved, which is newer than `script` if the tab has missed a save.
// A stray tap on a pinned gap doesn't even clear the stage.
pub fn set_mark(gap: Int, mark: Mark) {
  if @pins.has(gap) { return }
  playback.clear_stage()
  tonights_play = copy @play
  change_progress(it => it.set_mark(tonights_play, gap, mark))
}

pub fn swap_marks(from: Int, to: Int) {
  if @pins.has(from) or @pins.has(to) { return }
  playback.clear_stage()
  tonights_play = copy @play
  change_progress(it => it.swap_marks(tonights_play, from, to))
}
