// Keeps the player's own plays in the browser. They're saved as a list, and as a record of each
// link that has been opened, for the reasons in link_records.stet.
import json
import page
import storage
import ./link_records { LinkRecord }
import ./playback
import ./progress { Progress }
import ./puzzle { Outline, Puzzle }
import ./repertoire { OwnPlay, Repertoire }

const record_prefix = "tonights-ending-link/"

// This is saved apart from the season, so that no harm to it can reach that.
live saved_list = storage.slot(
  "tonights-ending-plays",
  Repertoire {},
  from_text: repertoire.salvage,
  on.outside_change: {
    playback.clear_stage()
    refresh_records()
  },
)

var records = read_records()

// This hears of the links that other tabs open. Nothing reads it, but a watch lasts only as long as
// a live value holds it.
live record_watch = storage.watch(record_prefix, on.outside_change: refresh_records())

// The saved list, with the plays of any links that have been opened since it was saved.
live whole_list = with_records(@saved_list.value, @records)

pub live entries = @whole_list.plays
pub live are_saved = not @saved_list.has_failed

// Vetting is slow, so this stands between it and the list, which changes with every mark.
live chosen: (Text, Outline)? = outline_chosen_in(@whole_list)

// This is none while the season is showing, as it is if the chosen play would be refused.
pub live showing: OwnPlay? = if @chosen is some((id, outline)) {
  OwnPlay { id, puzzle: try outline.puzzle() }
} else {
  none
}

fn outline_chosen_in(list: Repertoire) -> (Text, Outline)? {
  id = try list.showing
  (id, (try list.plays.get(id)).outline)
}

// Goes to a play, or with none, back to the season.
pub fn go_to(id: Text?) {
  playback.clear_stage()
  change_list(it => it.showing = id)
}

pub fn add(puzzle: Puzzle) {
  playback.clear_stage()
  id = page.uuid()
  change_list(it => it.add(id, puzzle))
}

pub fn add_from_link(puzzle: Puzzle) {
  @saved_list.read_again()
  record = link_records.next(@saved_list.value, read_records(), page.uuid(), puzzle)

  // If there's no room for the record, the list's slot says so, and holds the play until a reload.
  if Storage.set(:local, key_of(record), json.encode(record)) {
    refresh_records()
  } else {
    add(puzzle)
  }
}

// Fails with a Snag if the edit can't be made.
pub fn revise(id: Str, puzzle: Puzzle, may_start_over: Bool = false) {
  change_list(it => it.put_on(id, puzzle, may_start_over))
  playback.clear_stage()
}

pub fn delete(id: Str) {
  if @showing?.id == some(id) { playback.clear_stage() }
  change_list(it => it.delete(id))
  forget_spent_records()
}

pub fn change_progress(own: OwnPlay, change: pure fn(edit Progress)) {
  change_list(it => it.change_progress(own.id, own.puzzle.outline, change))
}

// Every change to the list goes through this, and saves the links' plays with it.
fn change_list<E>(change: pure fn(edit Repertoire) fails E) fails E {
  refresh_records()
  latest = copy @records
  @saved_list.change(it => {
    link_records.admit(edit it, latest)
    change(edit it)
  })
}

fn with_records(take list: Repertoire, latest: [LinkRecord]) -> Repertoire {
  link_records.admit(edit list, latest)
  list
}

fn key_of(record: LinkRecord) -> Text { "{record_prefix}{record.id}" }

// Every tab puts them in the same order.
fn read_records() -> List<LinkRecord> {
  keys = Storage.keys(:local).filter(key => key.starts_with(record_prefix))
  texts = keys.map(key => Storage.get(:local, key))
  texts.filter_map(text => json.try_decode<LinkRecord>(try text)).sorted_by(it => it.turn)
}

fn refresh_records() {
  latest = read_records()
  if latest == @records { return }
  playback.clear_stage()
  @records = latest
}

fn forget_spent_records() {
  for spent in @records.filter(record => record.is_spent(@whole_list)) {
    _ = Storage.set(:local, key_of(spent), none)
    @records.retain(record => record != spent)
  }
}
