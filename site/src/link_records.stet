// How a link's play is saved. A browser has no lock on its storage, so if opening a link wrote the
// list of plays, links that were opened at once would undo each other. Instead:
//
// 1. Opening a link makes a record (`next`), which is saved under a key of its own.
// 2. Whenever a tab reads or changes the list, it first adds the new records' plays (`admit`). The
//    list notes those records, so a deleted play stays deleted. If a save is replaced by one that
//    missed a record, that record is simply admitted again.
// 3. So a record has to last as long as its play. After a deletion, those whose plays have gone
//    are forgotten (`is_spent`).
//
// These are the rules, and own_plays.stet reads and writes the storage.
import json { Json }
import ./puzzle { Outline, Puzzle }
import ./repertoire { Entry, Repertoire }

// Its play takes its `id`. A later record has a higher `turn`, unless the two were made at once.
pub data LinkRecord { id: Text, turn: Int, outline: Outline }

pub LinkRecord is Json { is_saved = true }

// A record to follow `earlier`, under an id like `suggested` that nothing else has.
pub fn next(list: Repertoire, earlier: [LinkRecord], suggested: Str, puzzle: Puzzle) -> LinkRecord {
  claim result.outline == puzzle.outline
  claim not list.plays.has(result.id) and not list.admitted.has(result.id)
  claim every other in earlier { other.id != result.id }

  taken = list.plays.keys() + list.admitted + earlier.map(other => other.id)
  LinkRecord {
    id: repertoire.unused_id(suggested, taken),
    turn: earlier.last()?.turn.checked_add(1) else 0,
    outline: puzzle.outline,
  }
}

spec fn holds(plays: Map<Text, Entry>, record: LinkRecord) -> Bool {
  plays.has(record.id) or any id: Text {
    plays.get(id) is some(entry) and entry.outline.is_identical_to(record.outline)
  }
}

// Adds the play of each record that's new to the list, unless it's there already, and goes to the
// last.
pub fn admit(edit list: Repertoire, records: [LinkRecord]) {
  // No play is lost or changed, and nor is its progress.
  claim every id, entry in old list.plays { list.plays.get(id) == some(entry) }

  // Each new record's play is there.
  claim every record in records {
    (old list.admitted).has(record.id) or holds(list.plays, record)
  }

  // No other play is added, and no record is new twice, so a deleted play stays deleted.
  claim every id, entry in list.plays {
    (old list.plays).has(id) or any record in records {
      not (old list.admitted).has(record.id)
        and record.id == id
        and entry == Entry { outline: record.outline }
    }
  }

  claim every record in records { list.admitted.has(record.id) }

  for at, record in records {
    invariant every earlier in records[..at] {
      list.admitted.has(earlier.id) or holds(list.plays, earlier)
    }

    if list.admitted.has(record.id) or list.plays.has(record.id) { continue }
    twin = list.twin_of(record.id, record.outline)
    if twin is none { list.plays[record.id] = Entry { outline: record.outline } }
    list.showing = twin else record.id
  }

  list.admitted = records.map(record => record.id)
}

// The play that it brought has gone, and the list has none that's identical to it.
pub fn LinkRecord.is_spent(self, list: Repertoire) -> Bool {
  not list.plays.has(@id)
    and not list.plays.any((_, entry) => entry.outline.is_identical_to(@outline))
}
