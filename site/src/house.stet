// The page's state: which night or play it is, how its script is punctuated, and how far the play
// has got.
import page
import storage
import ./band { Speaker }
import ./blocking { Scene }
import ./endings { Hint }
import ./performance { Beat, Stop, Verdict }
import ./progress { Progress }
import ./puzzle { Puzzle }
import ./repertoire { Arrival, Repertoire }
import ./script { Mark, Script }
import ./season { Night, nights, plays }
import ./stage { Effect, Fact }
import ./stage_door

const time_to_take_places = 700ms
const time_to_approach = 800ms
const time_to_land = 1400ms

// A beat is acted in two halves: the doers approach, and then its effect lands.
pub type Phase =
  | writing
  | prompting(Hint?)
  | taking_places
  | approaching(beat: Size)
  | landing(beat: Size)
  | over

pub data Audience { name: Text, request: Text, wishes: List<Fact>, review: Text }

fn audience_of(night: Night) -> Audience {
  Audience {
    name: night.audience,
    request: night.request,
    wishes: night.wishes,
    review: night.review,
  }
}

fn guests_at(own: Puzzle) -> Audience {
  Audience {
    name: "The Playwright’s Friends",
    request: "We were promised a different ending.",
    wishes: own.outline.wishes,
    review: "Author! Author!",
  }
}

live saved = storage.slot("tonights-ending", Progress {}, on.outside_change: clear_stage())

// The player's own plays are saved apart, so that no harm to them can reach the season.
live shelf = storage.slot(
  "tonights-ending-plays",
  Repertoire {},
  from_text: repertoire.salvage,
  on.outside_change: {
    clear_stage()
    look_for_arrivals()
  },
)

// Opening a link saves nothing on the shelf, where it could undo another tab's save, or be undone.
// Its play is put there by the next change, and until then it's added to what's read.
var arrivals = stage_door.arrivals()
live doorbell = storage.watch(stage_door.key_prefix, on.outside_change: look_for_arrivals())
live stock = with_arrivals(@shelf.value, @arrivals)

live muted = storage.slot("tonights-ending-muted", false)

pub live is_muted = @muted.value
pub live season_progress = @saved.value
pub live own_plays = @stock.plays
pub live are_own_plays_saved = not @shelf.has_failed
pub live night_number = @season_progress.tonight()
live night = nights[@night_number]

live own_entry = @own_plays.get(try @stock.showing)
live own_outline = @own_entry?.outline

// These two are none while the season is showing.
live own_play: Puzzle? = (try @own_outline).puzzle()
pub live own_id: Text? = if @own_play is none { none } else { @stock.showing }

live progress = if @own_id is some(id) { @own_plays[id].progress } else { @season_progress }

pub live play = @own_play?.play else plays[@night.play]
pub live audience = if @own_play is some(own) { guests_at(own) } else { audience_of(@night) }
pub live script = @progress.script_for(@play)
pub live pins = @progress.pins_for(@play)
pub live can_reset = @progress.can_reset(@play)
pub live album = @progress.album_of(@play)
pub live ending_count = @own_play?.ending_count else endings.ending_counts[@night.play]
pub live has_star = @progress.has_star()
pub var phase = Phase.writing

// Any change to the script sets the phase back to writing, so a phase's beat is one of these.
pub live show = @play.perform(@script)

pub live is_playing = @phase is :taking_places | :approaching(_) | :landing(_)

pub live verdict: Verdict? = if @phase == :over { @show.verdict(@audience.wishes) } else { none }

pub live beat: Beat? = match @phase {
  :approaching(at) | :landing(at) => @show.beats.get(at)
  else => none
}

pub live effect: Effect? = if @phase is :landing(_) { @beat?.effect } else { none }

pub live scene = Scene { cast: @play.cast(), stage: @show.stage_at(beats_landed()), beat: @beat }

// The sentence that's being acted, or at which the play stopped.
pub live current_line: Int? = if @phase == :over { @show.stop?.line } else { @beat?.line }

// What the audience has seen so far.
pub live landed_beats: List<Beat> = @show.beats[..beats_landed()]
pub live stop: Stop? = if @phase == :over { @show.stop } else { none }

fn beats_landed() -> Size {
  match @phase {
    :writing | :prompting(_) | :taking_places => 0
    :approaching(at) => at
    :landing(at) => at + 1
    :over => @show.beats.size
  }
}

pub action perform() {
  restart if running

  @phase = :taking_places
  await sleep(time_to_take_places)
  for at in 0..@show.beats.size {
    @phase = :approaching(at)
    await sleep(time_to_approach)
    @phase = :landing(at)
    if @effect is some(effect) and not @is_muted { band.play_effect(effect) }
    await sleep(time_to_land)
  }

  finish()
}

pub fn skip_to_end() {
  perform.stop()
  finish()
}

fn finish() {
  @phase = :over
  if @verdict is some(verdict) and not @is_muted { band.play_verdict(verdict) }
  (tonight, tonights_play, performed) = (@progress.tonight(), copy @play, copy @script)
  is_triumph = @verdict is some(:triumph)
  change_progress(it => {
    it.add_to_album(tonights_play, performed)
    if is_triumph { it.please(tonight) }
  })
}

// Changes the progress of the play that's showing, and of no other.
fn change_progress(change: pure fn(edit Progress)) {
  (some(id), some(outline)) = (copy @own_id, copy @own_outline) else return @saved.change(change)
  change_shelf(it => it.change_progress(id, outline, change))
}

fn change_shelf<E>(change: pure fn(edit Repertoire) fails E) fails E {
  look_for_arrivals()
  seen = copy @arrivals
  @shelf.change(it => {
    it.admit(seen)
    change(edit it)
  })
}

fn with_arrivals(take saved_plays: Repertoire, seen: [Arrival]) -> Repertoire {
  saved_plays.admit(seen)
  saved_plays
}

fn look_for_arrivals() {
  latest = stage_door.arrivals()
  if latest == @arrivals { return }
  clear_stage()
  @arrivals = latest
}

fn clear_stage() {
  perform.stop()
  @phase = :writing
}

pub fn ask_prompter() {
  perform.stop()
  @phase = :prompting(match @own_play {
    some(own) => own.hint(@script, @pins)
    none => endings.hint(@script, @pins, endings.run_throughs_by_play[@night.play], @night.wishes)
  })
}

pub fn toggle_sound() { @muted.set(not @is_muted) }

// Another tab may be the one that turns the sound off.
task hush_band {
  run while @is_muted

  Speaker.hush()
}

pub fn go_to_night(number: Int) {
  @saved.change(it => it.night = number)
  go_to_season()
}

pub fn go_to_season() {
  clear_stage()
  change_shelf(it => it.showing = none)
}

pub fn go_to_own_play(id: Str) {
  clear_stage()
  change_shelf(it => it.showing = id)
}

pub fn add_play(puzzle: Puzzle) {
  clear_stage()
  id = page.uuid()
  change_shelf(it => it.add(id, puzzle))
}

pub fn add_linked_play(puzzle: Puzzle) {
  @shelf.read_again()
  arrival = @shelf.value.next_arrival(stage_door.arrivals(), page.uuid(), puzzle)

  // If there's no room for it, the shelf says so, and holds it until a reload.
  if stage_door.keep(arrival) { look_for_arrivals() } else { add_play(puzzle) }
}

// Fails with a Snag if the edit can't be made.
pub fn revise(id: Str, puzzle: Puzzle, may_start_over: Bool = false) {
  change_shelf(it => it.put_on(id, puzzle, may_start_over))
  clear_stage()
}

pub fn delete(id: Str) {
  if @own_id == some(id) { clear_stage() }
  change_shelf(it => it.delete(id))

  // An arrival is kept for as long as its play, in case a save that missed it is yet to land.
  for spent in @arrivals.filter(arrival => not @stock.has_play_of(arrival)) {
    stage_door.forget(spent)
    @arrivals.retain(arrival => arrival != spent)
  }
}

pub fn restore(postcard: Script) {
  clear_stage()
  tonights_play = copy @play
  change_progress(it => it.restore(tonights_play, postcard))
}

pub fn reset() {
  clear_stage()
  tonights_play = copy @play
  change_progress(it => it.reset(tonights_play))
}

pub fn toggle_pin(gap: Int) {
  clear_stage()
  (tonights_play, is_in) = (copy @play, not @pins.has(gap))
  change_progress(it => it.set_pin(tonights_play, gap, is_in))
}

// This edits the script that's saved, which is newer than `script` if the tab has missed a save.
// A stray tap on a pinned gap doesn't even clear the stage.
pub fn set_mark(gap: Int, mark: Mark) {
  if @pins.has(gap) { return }
  clear_stage()
  tonights_play = copy @play
  change_progress(it => it.set_mark(tonights_play, gap, mark))
}

pub fn swap_marks(from: Int, to: Int) {
  if @pins.has(from) or @pins.has(to) { return }
  clear_stage()
  tonights_play = copy @play
  change_progress(it => it.swap_marks(tonights_play, from, to))
}
