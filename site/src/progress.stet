// What the browser keeps between visits. It may have been edited by hand, so none of it is trusted.
import json { Json }
import ./endings { Reading }
import ./script { Mark, Script }
import ./season { Play, nights }

pub data Progress {
  night: Int = 0,

  // The nights whose audiences have had their ending.
  pleased: List<Int> = [],

  // The latest punctuation of each play that has been changed.
  scripts: List<Text> = [],

  // For each ending that has been seen, the first script that led to it.
  album: List<Text> = [],
}

pub Progress is Json

pub fn Progress.tonight(self) -> Int {
  claim 0 <= result < nights.size
  claim if 0 <= @night < nights.size { result == @night }

  if 0 <= @night < nights.size { @night } else { 0 }
}

// Reads saved text, if it's this play's words.
fn script_of(play: Play, text: Str) -> Script? {
  claim every found: Script {
    (result == some(found))
      == (script.parse(text) == some(found) and found.has_words_of(play.draft))
  }

  found = try script.parse(text)
  if found.has_words_of(play.draft) { found } else { none }
}

pub fn Progress.script_for(self, play: Play) -> Script {
  // Whatever was saved, the page gets the playwright's words, in the playwright's order.
  claim result.has_words_of(play.draft)

  first_script_in(@scripts, play) else play.draft
}

fn first_script_in(texts: [Text], play: Play) -> Script? {
  script_of(play, try texts.first_where(text => script_of(play, text) is not none))
}

// The night, the stars, the album and every other play's punctuation are as they were.
spec fn differs_only_in(play: Play, before: Progress, after: Progress) -> Bool {
  after == Progress { ..before, scripts: after.scripts } and every other: Play {
    other.draft.has_words_of(play.draft) or after.script_for(other) == before.script_for(other)
  }
}

pub fn Progress.keep_script(edit self, play: Play, script: Script) {
  require script.has_words_of(play.draft)
  claim @script_for(play) == script
  claim differs_only_in(play, old self, self)

  @scripts.retain(text => script_of(play, text) is none)
  @scripts.push(script.text())
}

pub fn Progress.set_mark(edit self, play: Play, gap: Int, mark: Mark) {
  claim every at, token in @script_for(play).tokens {
    token.mark
      == if at == gap and play.draft.has_gap(gap) {
        mark
      } else {
        (old self).script_for(play).tokens[at].mark
      }
  }

  claim differs_only_in(play, old self, self)

  var changed = @script_for(play)
  changed.set_mark(gap, mark)
  @keep_script(play, changed)
}

pub fn Progress.swap_marks(edit self, play: Play, from: Int, to: Int) {
  spec before = (old self).script_for(play).tokens
  claim every at, token in @script_for(play).tokens {
    is_swapped = play.draft.has_gap(from) and play.draft.has_gap(to) and (at == from or at == to)
    token.mark == before[if is_swapped { from + to - at } else { at }].mark
  }

  claim differs_only_in(play, old self, self)

  var changed = @script_for(play)
  changed.swap_marks(from, to)
  @keep_script(play, changed)
}

// The endings that have been seen, in the order that they were found.
pub fn Progress.album_of(self, play: Play) -> List<Reading> {
  // Whatever was saved, each postcard has the play's words and their true ending, and no two match.
  claim every reading in result {
    reading.script.has_words_of(play.draft)
      and endings.reading_of(play, reading.script) == some(reading)
  }

  claim every later in 0..result.size {
    every earlier in 0..later { result[earlier].ending != result[later].ending }
  }

  // No ending that was saved is left out.
  claim every text in @album {
    if script_of(play, text) is some(saved) and endings.reading_of(play, saved) is some(reading) {
      any shown in result { shown.ending == reading.ending }
    }
  }

  var album = List<Reading>()
  for text in @album {
    reading = endings.reading_of(play, script_of(play, text) else continue) else continue
    if not album.any(it => it.ending == reading.ending) { album.push(reading) }
  }

  album
}

pub fn Progress.add_to_album(edit self, play: Play, script: Script) {
  require script.has_words_of(play.draft)

  // A play that runs to its end has a postcard afterward, and nothing that was saved is lost.
  claim if endings.reading_of(play, script) is some(reading) and @album_of(play) returns album {
    any shown in album { shown.ending == reading.ending }
  }

  claim (old @album).is_prefix_of(@album) and self == Progress { ..old self, album: @album }

  reading = endings.reading_of(play, script) else return
  if not @album_of(play).any(it => it.ending == reading.ending) { @album.push(script.text()) }
}

pub fn Progress.please(edit self, night: Int) {
  claim every other: Int {
    @pleased.has(other) == (other == night or (old @pleased).has(other))
  }

  claim self == Progress { ..old self, pleased: @pleased }

  if not @pleased.has(night) { @pleased.push(night) }
}

pub fn Progress.has_star(self) -> Bool { @pleased.has(@tonight()) }

pub fn Progress.pleased_count(self) -> Int {
  List.filled_by(nights.size, night => @pleased.has(night)).count(is_pleased => is_pleased)
}

// The next night whose audience is still waiting, going round from tonight.
pub fn Progress.next_night(self) -> Int? {
  for step in 1..=nights.size {
    night = (@tonight() + step) % nights.size
    if not @pleased.has(night) { return night }
  }

  none
}
