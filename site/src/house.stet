// What's showing, how its script is punctuated, and what the player can do to that.
import ./bill
import ./own_plays
import ./playback
import ./progress { Progress }
import ./saved_season
import ./script { Mark, Script }
import ./season { Play }

pub live bill =
  own_plays.showing.map(bill.of_own_play) else bill.of_night(saved_season.night_number)

// This is none while the season is showing.
pub live own_id: Text? = if @bill.source is :own_play(own) { own.id } else { none }

live progress = match @bill.source {
  :night(_) => saved_season.progress
  :own_play(own) => own_plays.entries[own.id].progress
}

pub live play = @bill.play
pub live script = @progress.script_for(@play)
pub live pins = @progress.pins_for(@play)
pub live can_reset = @progress.can_reset(@play)
pub live album = @progress.album_of(@play)
pub live has_star = @progress.has_star()

pub fn go_to_night(number: Int) {
  saved_season.change(it => it.night = number)
  go_to_season()
}

pub fn go_to_season() { own_plays.go_to(none) }

// A stray tap on a pinned gap doesn't even clear the stage.
pub fn set_mark(gap: Int, mark: Mark) {
  if @pins.has(gap) { return }
  edit_script((it, play) => it.set_mark(play, gap, mark))
}

pub fn swap_marks(from: Int, to: Int) {
  if @pins.has(from) or @pins.has(to) { return }
  edit_script((it, play) => it.swap_marks(play, from, to))
}

pub fn toggle_pin(gap: Int) {
  is_in = not @pins.has(gap)
  edit_script((it, play) => it.set_pin(play, gap, is_in))
}

pub fn reset() { edit_script((it, play) => it.reset(play)) }

pub fn restore(postcard: Script) { edit_script((it, play) => it.restore(play, postcard)) }

// Saves what a performance of the script has earned.
pub fn reward(is_triumph: Bool) {
  (tonight, performed) = (@progress.tonight(), copy @script)
  change_progress((it, play) => {
    it.add_to_album(play, performed)
    if is_triumph { it.please(tonight) }
  })
}

fn edit_script(change: pure fn(edit Progress, Play)) {
  playback.clear_stage()
  change_progress(change)
}

// Changes the progress of the play that's showing, and of no other. `change` is given what's saved,
// which is newer than `progress` if the tab has missed a save.
fn change_progress(change: pure fn(edit Progress, Play)) {
  showing = copy @bill
  match showing.source {
    :night(_) => saved_season.change(it => change(edit it, showing.play))
    :own_play(own) => own_plays.change_progress(own, it => change(edit it, showing.play))
  }
}
