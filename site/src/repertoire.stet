// The player's own plays, as the browser keeps them. None of it is trusted, so a play is vetted
// again whenever it's listed or shown.
import json { Json }
import ./progress { Progress }
import ./puzzle { Outline, Puzzle }

// A play is a season of one night, with a Progress to itself.
pub data Entry { outline: Outline, progress: Progress = Progress {} }

pub Entry is Json

// One of the plays, once it has been vetted.
pub data OwnPlay { id: Text, puzzle: Puzzle }

pub data Repertoire {
  // Each play has an id that outlasts its edits.
  plays: Map<Text, Entry> = Map(),

  // The season shows unless this is the id of a play that can be played.
  showing: Text? = none,

  // The ids of the links' records that have had their effect on the rest (see link_records.stet).
  admitted: List<Text> = [],
}

// `salvage` reads this by hand, so Stet has to be told that it's saved. Links hold an Outline too.
pub Repertoire is Json { is_saved = true }

// Reads what it can of a save, so that damage to one play doesn't lose the others.
pub fn salvage(text: Str) -> Repertoire? {
  saved = json.parse(text) catch _ { return none }
  members = saved.at("plays").entries() catch _ { return none }
  var plays = Map<Text, Entry>()
  for member in members {
    outline = member.value.at("outline").decode<Outline>() catch _ { continue }
    progress = member.value.at("progress").decode<Progress>() catch _ { Progress {} }
    plays[member.name] = Entry { outline, progress }
  }

  admitted = saved.at("admitted").decode<List<Text>>() catch _ { [] }
  Repertoire { plays, showing: saved.at("showing").as_text(), admitted }
}

// The id of a play other than `id` that's identical to the outline.
pub fn Repertoire.twin_of(self, id: Str, outline: Outline) -> Text? {
  claim if result is some(twin) {
    @plays.get(twin) is some(entry) and entry.outline.is_identical_to(outline)
  }

  for other, entry in @plays {
    if other != id and entry.outline.is_identical_to(outline) and entry.outline.is_playable() {
      return other
    }
  }

  none
}

// Every other play, and its progress, is as it was, and no link's record has become new again.
spec fn differs_only_in(id: Str, before: Repertoire, after: Repertoire) -> Bool {
  after.admitted == before.admitted and every other: Text {
    other == id or after.plays.get(other) == before.plays.get(other)
  }
}

// Why an edit wasn't made.
pub type Snag = has_a_twin | would_start_over

// Saves a play under `id`, as an edit if that's one of the plays, and goes to it. A new play that's
// identical to an old one isn't saved, and the old one shows.
pub fn Repertoire.put_on(edit self, id: Str, puzzle: Puzzle, may_start_over: Bool = false) {
  claim differs_only_in(id, old self, self)
  claim if fails { identical(self, old self) }

  // The play that's showing afterward is this one, or one that was identical already.
  claim if succeeds {
    @showing is some(shown)
      and @plays.get(shown) is some(entry)
      and (entry.outline == puzzle.outline or entry.outline.is_identical_to(puzzle.outline))
  }

  // Progress is kept while the puzzle is the same. Otherwise it starts over, and only with leave.
  claim if succeeds and (old @plays).get(id) is some(before) {
    if before.outline.is_same_puzzle_as(puzzle.outline) {
      @plays.get(id) == some(Entry { outline: puzzle.outline, progress: before.progress })
    } else {
      may_start_over and @plays.get(id) == some(Entry { outline: puzzle.outline })
    }
  }

  claim if not (old @plays).has(id) {
    succeeds and (if @plays.get(id) is some(added) { added == Entry { outline: puzzle.outline } })
  }

  if @twin_of(id, puzzle.outline) is some(twin) {
    if @plays.has(id) { fail Snag.has_a_twin }
    @showing = twin
    return
  }

  var entry = Entry { outline: puzzle.outline }
  if @plays.get(id) is some(before) {
    if before.outline.is_same_puzzle_as(puzzle.outline) {
      entry.progress = before.progress
    } else if not may_start_over {
      fail Snag.would_start_over
    }
  }

  @plays[id] = entry
  @showing = id
}

// Puts on a new play, under an id like `suggested` that no other has.
pub fn Repertoire.add(edit self, suggested: Str, puzzle: Puzzle) {
  claim every id, entry in old @plays { @plays.get(id) == some(entry) }
  claim @admitted == old @admitted

  @put_on(unused_id(suggested, @plays.keys()), puzzle) catch _ {
    panic("only an edit meets a snag")
  }
}

// Adds "+" to `suggested` until it isn't taken. Callers suggest a UUID, which a browser won't draw
// twice. But the proofs that no play is replaced can't assume that, and a test's UUIDs do repeat.
pub fn unused_id(suggested: Str, taken: [Text]) -> Text {
  claim not taken.has(result)

  var id = Text(suggested)
  while taken.has(id) { id.add("+") }
  id
}

pub fn Repertoire.delete(edit self, id: Str) {
  claim differs_only_in(id, old self, self) and not @plays.has(id)
  claim @showing == if old @showing == some(id) { none } else { old @showing }

  @plays.retain((other, _) => other != id)
  if @showing == some(id) { @showing = none }
}

// `played` is the play as the caller knows it. If it has since been deleted or has started over,
// the change was meant for a puzzle that's gone.
pub fn Repertoire.change_progress(
  edit self,
  id: Str,
  played: Outline,
  change: pure fn(edit Progress),
) {
  claim differs_only_in(id, old self, self) and @showing == old @showing
  claim @plays.get(id)?.outline == (old @plays).get(id)?.outline

  if edit @plays.get(id) is some(entry) and entry.outline.is_same_puzzle_as(played) {
    change(edit entry.progress)
  }
}
