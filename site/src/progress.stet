// What the browser keeps between visits. It may have been edited by hand, so none of it is trusted.
import json { Json }
import ./endings { RunThrough }
import ./script { Mark, Script }
import ./season { Play, nights }

pub data Progress {
  night: Int = 0,

  // The nights whose audiences have had their ending.
  pleased: List<Int> = [],

  // The latest punctuation of each play that has been changed.
  scripts: List<Text> = [],

  // The gaps that are pinned in each play, under the play's words.
  pins: Map<Text, List<Int>> = Map(),

  // For each ending that has been seen, the first script that led to it.
  album: List<Text> = [],
}

pub Progress is Json

pub fn Progress.tonight(self) -> Int {
  claim 0 <= result < nights.size
  claim if 0 <= @night < nights.size { result == @night }

  if 0 <= @night < nights.size { @night } else { 0 }
}

// Reads saved text, if it's this play's words.
fn script_of(play: Play, text: Str) -> Script? {
  claim every found: Script {
    (result == some(found))
      == (script.parse(text) == some(found) and found.has_words_of(play.draft))
  }

  found = try script.parse(text)
  if found.has_words_of(play.draft) { found } else { none }
}

pub fn Progress.script_for(self, play: Play) -> Script {
  // Whatever was saved, the page gets the playwright's words, in the playwright's order.
  claim result.has_words_of(play.draft)

  first_script_in(@scripts, play) else play.draft
}

fn first_script_in(texts: [Text], play: Play) -> Script? {
  script_of(play, try texts.first_where(text => script_of(play, text) is not none))
}

pub fn Progress.pins_for(self, play: Play) -> List<Int> {
  // Whatever was saved, a pin is in one of the play's gaps.
  claim every gap in result { play.draft.has_gap(gap) }

  saved = @pins.get(play.draft.bare_text()) else return []
  saved.filter(gap => play.draft.has_gap(gap))
}

// The night, the stars, the album and every other play's punctuation and pins are as they were.
spec fn differs_only_in(play: Play, before: Progress, after: Progress) -> Bool {
  after == Progress { ..before, scripts: after.scripts, pins: after.pins } and every other: Play {
    other.draft.has_words_of(play.draft)
      or (after.script_for(other) == before.script_for(other)
        and after.pins_for(other) == before.pins_for(other))
  }
}

// Every pin is still in, and holds the mark that it held.
spec fn honors_pins(play: Play, before: Progress, after: Progress) -> Bool {
  identical(after.pins, before.pins) and every gap in before.pins_for(play) {
    after.script_for(play).tokens[gap].mark == before.script_for(play).tokens[gap].mark
  }
}

// This pays no heed to pins, so it's private.
fn Progress.keep_script(edit self, play: Play, script: Script) {
  require script.has_words_of(play.draft)
  claim @script_for(play) == script and identical(@pins, old @pins)
  claim differs_only_in(play, old self, self)

  @scripts.retain(text => script_of(play, text) is none)
  @scripts.push(script.text())
}

pub fn Progress.set_pin(edit self, play: Play, gap: Int, is_in: Bool) {
  claim every at: Int {
    @pins_for(play).has(at)
      == if at == gap and play.draft.has_gap(gap) {
        is_in
      } else {
        (old self).pins_for(play).has(at)
      }
  }

  claim @script_for(play) == (old self).script_for(play)
  claim differs_only_in(play, old self, self)

  prove every other: Play {
    other.draft.has_words_of(play.draft) or other.draft.bare_text() != play.draft.bare_text()
  } by {
    script.bare_text_tells_words_apart(other.draft, play.draft)
  }

  var gaps = @pins_for(play).filter(other => other != gap)
  if is_in { gaps.push(gap) }
  @pins[play.draft.bare_text()] = gaps
}

spec fn is_unpinned_gap(progress: Progress, play: Play, gap: Int) -> Bool {
  play.draft.has_gap(gap) and not progress.pins_for(play).has(gap)
}

pub fn Progress.set_mark(edit self, play: Play, gap: Int, mark: Mark) {
  claim every at, token in @script_for(play).tokens {
    token.mark
      == if at == gap and is_unpinned_gap(old self, play, gap) {
        mark
      } else {
        (old self).script_for(play).tokens[at].mark
      }
  }

  claim honors_pins(play, old self, self) and differs_only_in(play, old self, self)

  if @pins_for(play).has(gap) { return }
  var changed = @script_for(play)
  changed.set_mark(gap, mark)
  @keep_script(play, changed)
}

pub fn Progress.swap_marks(edit self, play: Play, from: Int, to: Int) {
  spec before = (old self).script_for(play).tokens
  spec can_swap = is_unpinned_gap(old self, play, from) and is_unpinned_gap(old self, play, to)
  claim every at, token in @script_for(play).tokens {
    token.mark
      == before[if can_swap and (at == from or at == to) { from + to - at } else { at }].mark
  }

  claim honors_pins(play, old self, self) and differs_only_in(play, old self, self)

  if @pins_for(play).any(gap => gap == from or gap == to) { return }
  var changed = @script_for(play)
  changed.swap_marks(from, to)
  @keep_script(play, changed)
}

// The draft, but for the marks that are pinned.
fn Progress.script_after_reset(self, play: Play) -> Script {
  claim result.has_words_of(play.draft)
  claim every at, token in result.tokens {
    token.mark
      == (if @pins_for(play).has(at) { @script_for(play) } else { play.draft }).tokens[at].mark
  }

  marked = @script_for(play)
  var fresh = copy play.draft
  for gap in @pins_for(play) { fresh.set_mark(gap, marked.tokens[gap].mark) }
  fresh
}

pub fn Progress.can_reset(self, play: Play) -> Bool {
  claim result == any at, token in @script_for(play).tokens {
    not @pins_for(play).has(at) and token.mark != play.draft.tokens[at].mark
  }

  @script_after_reset(play) != @script_for(play)
}

pub fn Progress.reset(edit self, play: Play) {
  claim every at, token in @script_for(play).tokens {
    @pins_for(play).has(at) or token.mark == play.draft.tokens[at].mark
  }

  claim honors_pins(play, old self, self) and differs_only_in(play, old self, self)

  @keep_script(play, @script_after_reset(play))
}

// Gives a postcard's whole punctuation back, for which the play's pins come out.
pub fn Progress.restore(edit self, play: Play, postcard: Script) {
  require postcard.has_words_of(play.draft)
  claim @script_for(play) == postcard and @pins_for(play).is_empty()
  claim differs_only_in(play, old self, self)

  _ = @pins.swap_remove(play.draft.bare_text())
  @keep_script(play, postcard)
}

// The endings that have been seen, in the order that they were found.
pub fn Progress.album_of(self, play: Play) -> List<RunThrough> {
  // Whatever was saved, each postcard has the play's words and their true ending, and no two match.
  claim every run in result {
    run.script.has_words_of(play.draft) and endings.run_through(play, run.script) == some(run)
  }

  claim every later in 0..result.size {
    every earlier in 0..later { result[earlier].ending != result[later].ending }
  }

  // No ending that was saved is left out.
  claim every text in @album {
    if script_of(play, text) is some(saved) and endings.run_through(play, saved) is some(run) {
      any shown in result { shown.ending == run.ending }
    }
  }

  var album = List<RunThrough>()
  for text in @album {
    run = endings.run_through(play, script_of(play, text) else continue) else continue
    if not album.any(it => it.ending == run.ending) { album.push(run) }
  }

  album
}

pub fn Progress.add_to_album(edit self, play: Play, script: Script) {
  require script.has_words_of(play.draft)

  // A play that runs to its end has a postcard afterward, and nothing that was saved is lost.
  claim if endings.run_through(play, script) is some(run) and @album_of(play) returns album {
    any shown in album { shown.ending == run.ending }
  }

  claim (old @album).is_prefix_of(@album) and self == Progress { ..old self, album: @album }

  run = endings.run_through(play, script) else return
  if not @album_of(play).any(it => it.ending == run.ending) { @album.push(script.text()) }
}

pub fn Progress.please(edit self, night: Int) {
  claim every other: Int {
    @pleased.has(other) == (other == night or (old @pleased).has(other))
  }

  claim self == Progress { ..old self, pleased: @pleased }

  if not @pleased.has(night) { @pleased.push(night) }
}

pub fn Progress.has_star(self) -> Bool { @pleased.has(@tonight()) }

pub fn Progress.pleased_count(self) -> Int {
  List.filled_by(nights.size, night => @pleased.has(night)).count(is_pleased => is_pleased)
}

// The next night whose audience is still waiting, going round from tonight.
pub fn Progress.next_night(self) -> Int? {
  for step in 1..=nights.size {
    night = (@tonight() + step) % nights.size
    if not @pleased.has(night) { return night }
  }

  none
}
