// The workshop's unfinished work: one new play, and any changes to each of the player's own.
import json { Json }
import storage
import ./manuscript { Manuscript }
import ./own_plays

// `revisions` goes by the plays' ids.
data Unfinished { new_play: Manuscript = Manuscript {}, revisions: Map<Text, Manuscript> = Map() }

Unfinished is Json

// This is saved apart from the plays, so that typing doesn't stop a performance in another tab.
live saved = storage.slot("tonights-ending-workshop", Unfinished {})

// Throughout, `id` is the play that's being edited, or none for a new one.
pub fn manuscript_for(id: Text?) -> Manuscript {
  key = id else return @saved.value.new_play
  @saved.value.revisions.get(key) else unchanged(id)
}

pub fn unchanged(id: Text?) -> Manuscript {
  if id is some(key) and own_plays.entries.get(key) is some(entry) {
    manuscript.of(entry.outline)
  } else {
    Manuscript {}
  }
}

pub fn change(id: Text?, make_change: pure fn(edit Manuscript)) {
  original = unchanged(id)
  @saved.change(it => match id {
    some(key) => make_change(edit it.revisions.get_or_insert(key, original))
    none => make_change(edit it.new_play)
  })
}

pub fn discard(id: Text?) {
  @saved.change(it => match id {
    some(key) => it.revisions.retain((other, _) => other != key)
    none => it.new_play = Manuscript {}
  })
}
