// The page's state: which night or play it is, and how its script is punctuated.
import page
import storage
import ./endings { Hint }
import ./playback
import ./progress { Progress }
import ./puzzle { Puzzle }
import ./repertoire { Arrival, Repertoire }
import ./script { Mark, Script }
import ./season { Night, nights, plays }
import ./stage { Fact }
import ./stage_door

pub data Audience { name: Text, request: Text, wishes: List<Fact>, review: Text }

fn audience_of(night: Night) -> Audience {
  Audience {
    name: night.audience,
    request: night.request,
    wishes: night.wishes,
    review: night.review,
  }
}

fn guests_at(own: Puzzle) -> Audience {
  Audience {
    name: "The Playwright’s Friends",
    request: "We were promised a different ending.",
    wishes: own.outline.wishes,
    review: "Author! Author!",
  }
}

live saved = storage.slot("tonights-ending", Progress {}, on.outside_change: playback.clear_stage())

// The player's own plays are saved apart, so that no harm to them can reach the season.
live shelf = storage.slot(
  "tonights-ending-plays",
  Repertoire {},
  from_text: repertoire.salvage,
  on.outside_change: {
    playback.clear_stage()
    look_for_arrivals()
  },
)

// Opening a link saves nothing on the shelf, where it could undo another tab's save, or be undone.
// Its play is put there by the next change, and until then it's added to what's read.
var arrivals = stage_door.arrivals()
live doorbell = storage.watch(stage_door.key_prefix, on.outside_change: look_for_arrivals())
live stock = with_arrivals(@shelf.value, @arrivals)

pub live season_progress = @saved.value
pub live own_plays = @stock.plays
pub live are_own_plays_saved = not @shelf.has_failed
pub live night_number = @season_progress.tonight()
live night = nights[@night_number]

live own_entry = @own_plays.get(try @stock.showing)
live own_outline = @own_entry?.outline

// These two are none while the season is showing.
live own_play: Puzzle? = (try @own_outline).puzzle()
pub live own_id: Text? = if @own_play is none { none } else { @stock.showing }

live progress = if @own_id is some(id) { @own_plays[id].progress } else { @season_progress }

pub live play = @own_play?.play else plays[@night.play]
pub live audience = if @own_play is some(own) { guests_at(own) } else { audience_of(@night) }
pub live script = @progress.script_for(@play)
pub live pins = @progress.pins_for(@play)
pub live can_reset = @progress.can_reset(@play)
pub live album = @progress.album_of(@play)
pub live ending_count = @own_play?.ending_count else endings.ending_counts[@night.play]
pub live has_star = @progress.has_star()

pub fn hint() -> Hint? {
  match @own_play {
    some(own) => own.hint(@script, @pins)
    none => endings.hint(@script, @pins, endings.run_throughs_by_play[@night.play], @night.wishes)
  }
}

// Saves what a performance of the script has earned.
pub fn reward(is_triumph: Bool) {
  (tonight, tonights_play, performed) = (@progress.tonight(), copy @play, copy @script)
  change_progress(it => {
    it.add_to_album(tonights_play, performed)
    if is_triumph { it.please(tonight) }
  })
}

// Changes the progress of the play that's showing, and of no other.
fn change_progress(change: pure fn(edit Progress)) {
  (some(id), some(outline)) = (copy @own_id, copy @own_outline) else return @saved.change(change)
  change_shelf(it => it.change_progress(id, outline, change))
}

fn change_shelf<E>(change: pure fn(edit Repertoire) fails E) fails E {
  look_for_arrivals()
  seen = copy @arrivals
  @shelf.change(it => {
    it.admit(seen)
    change(edit it)
  })
}

fn with_arrivals(take saved_plays: Repertoire, seen: [Arrival]) -> Repertoire {
  saved_plays.admit(seen)
  saved_plays
}

fn look_for_arrivals() {
  latest = stage_door.arrivals()
  if latest == @arrivals { return }
  playback.clear_stage()
  @arrivals = latest
}

pub fn go_to_night(number: Int) {
  @saved.change(it => it.night = number)
  go_to_season()
}

pub fn go_to_season() {
  playback.clear_stage()
  change_shelf(it => it.showing = none)
}

pub fn go_to_own_play(id: Str) {
  playback.clear_stage()
  change_shelf(it => it.showing = id)
}

pub fn add_play(puzzle: Puzzle) {
  playback.clear_stage()
  id = page.uuid()
  change_shelf(it => it.add(id, puzzle))
}

pub fn add_linked_play(puzzle: Puzzle) {
  @shelf.read_again()
  arrival = @shelf.value.next_arrival(stage_door.arrivals(), page.uuid(), puzzle)

  // If there's no room for it, the shelf says so, and holds it until a reload.
  if stage_door.keep(arrival) { look_for_arrivals() } else { add_play(puzzle) }
}

// Fails with a Snag if the edit can't be made.
pub fn revise(id: Str, puzzle: Puzzle, may_start_over: Bool = false) {
  change_shelf(it => it.put_on(id, puzzle, may_start_over))
  playback.clear_stage()
}

pub fn delete(id: Str) {
  if @own_id == some(id) { playback.clear_stage() }
  change_shelf(it => it.delete(id))

  // An arrival is kept for as long as its play, in case a save that missed it is yet to land.
  for spent in @arrivals.filter(arrival => not @stock.has_play_of(arrival)) {
    stage_door.forget(spent)
    @arrivals.retain(arrival => arrival != spent)
  }
}

pub fn restore(postcard: Script) {
  playback.clear_stage()
  tonights_play = copy @play
  change_progress(it => it.restore(tonights_play, postcard))
}

pub fn reset() {
  playback.clear_stage()
  tonights_play = copy @play
  change_progress(it => it.reset(tonights_play))
}

pub fn toggle_pin(gap: Int) {
  playback.clear_stage()
  (tonights_play, is_in) = (copy @play, not @pins.has(gap))
  change_progress(it => it.set_pin(tonights_play, gap, is_in))
}

// This edits the script that's saved, which is newer than `script` if the tab has missed a save.
// A stray tap on a pinned gap doesn't even clear the stage.
pub fn set_mark(gap: Int, mark: Mark) {
  if @pins.has(gap) { return }
  playback.clear_stage()
  tonights_play = copy @play
  change_progress(it => it.set_mark(tonights_play, gap, mark))
}

pub fn swap_marks(from: Int, to: Int) {
  if @pins.has(from) or @pins.has(to) { return }
  playback.clear_stage()
  tonights_play = copy @play
  change_progress(it => it.swap_marks(tonights_play, from, to))
}
