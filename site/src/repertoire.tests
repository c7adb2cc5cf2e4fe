import ./helpers { duck_soup, jailbreak, reordered, restyled, two_plays }
import ./stage { Fact }

const starred = Progress { pleased: [0] }

test "a new play that's identical to an old one goes to that, with its wishes in any order" {
  var repertoire = two_plays()
  repertoire.put_on("new", puzzle.vet(each(jailbreak, reordered)))
  expect repertoire == Repertoire { ..two_plays(), showing: "jail" }
}

const rewritten: List<Outline> = [
  Outline { ..jailbreak, draft: "guards crown seal. duck, fools seal. cook, duck free queen." },
  Outline { ..jailbreak, draft: jailbreak.draft.replace("cook", "king") },
  Outline { ..jailbreak, opening: [Fact.is_in(:queen, :cage), :has(:cook, :crown)] },
  Outline { ..jailbreak, wishes: jailbreak.wishes[..1] },
  Outline { ..jailbreak, wishes: jailbreak.wishes + [:is_in(:queen, :boards)] },
]

test "a new play that differs in any way is added, with no progress" {
  for outline in restyled + rewritten {
    var repertoire = two_plays()
    repertoire.put_on("new", puzzle.vet(outline))
    expect repertoire.plays.values() == two_plays().plays.values() + [Entry { outline }]
    expect repertoire.showing == some("new")
  }
}

test "a new play never takes the place of one that has its suggested id" {
  var repertoire = two_plays()
  repertoire.add("jail", puzzle.vet(rewritten[0]))
  expect repertoire.plays.values() == two_plays().plays.values() + [Entry { outline: rewritten[0] }]
}

test "an edit that leaves the puzzle alone keeps its progress" {
  for outline in restyled + [jailbreak, reordered] {
    var repertoire = two_plays()
    repertoire.put_on("jail", puzzle.vet(outline))
    expect repertoire.plays["jail"] == Entry { outline, progress: starred }
  }
}

test "any other edit needs leave to start over, and then a tab that missed it can't earn a star" {
  for outline in rewritten {
    var repertoire = two_plays()
    expect repertoire.put_on("jail", puzzle.vet(outline)) fails Snag.would_start_over
    expect repertoire == two_plays()
    repertoire.put_on("jail", puzzle.vet(outline), may_start_over: true)
    repertoire.change_progress("jail", jailbreak, it => it.please(0))
    expect repertoire.plays.values() == [Entry { outline }, two_plays().plays["soup"]]
  }
}

test "an edit that would make two plays identical is refused" {
  var repertoire = two_plays()
  expect repertoire.put_on(
    "soup",
    puzzle.vet(reordered),
    may_start_over: true,
  ) fails Snag.has_a_twin
  expect repertoire == two_plays()
}

test "deleting a play goes back to the season only if it was showing" {
  var repertoire = two_plays()
  repertoire.delete("jail")
  expect repertoire.plays.keys() == ["soup"] and repertoire.showing == some("soup")
  repertoire.delete("soup")
  repertoire.change_progress("soup", duck_soup, it => it.please(0))
  expect repertoire == Repertoire {}
}

test "a damaged copy of a play doesn't stand in for it" {
  var repertoire = Repertoire {}
  repertoire.plays["old"] = Entry {
    outline: Outline { ..jailbreak, wishes: jailbreak.wishes + jailbreak.wishes },
  }

  repertoire.put_on("new", puzzle.vet(jailbreak))
  expect repertoire.showing == some("new")
}

test "a save reads back whole" (repertoire: Repertoire) {
  expect salvage(json.encode(repertoire)) == some(repertoire)
}

test "damage to one play in a save loses no other" {
  saved = json.encode(two_plays())
  expect salvage(saved.replace("courtyard", "dungeon"))?.plays.values()
    == some([two_plays().plays["soup"]])
  expect salvage(saved.replace("[0]", "true"))?.plays.values()
    == some([Entry { outline: jailbreak }, Entry { outline: duck_soup }])
  expect salvage(saved[..saved.size / 2]) is none
}
