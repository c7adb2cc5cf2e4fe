import ./helpers { jailbreak, reordered, restyled, two_plays }

test "a record has its effect once, whatever then becomes of its play" {
  records = [
    LinkRecord { id: "link", turn: 0, outline: restyled[0] },
    LinkRecord { id: "twin", turn: 1, outline: reordered },
  ]
  var repertoire = two_plays()
  admit(edit repertoire, records)
  expect repertoire.plays.keys() == ["jail", "soup", "link"] and repertoire.showing == some("jail")
  repertoire.put_on("link", puzzle.vet(restyled[1]))
  repertoire.delete("jail")
  before = copy repertoire
  admit(edit repertoire, records)
  expect repertoire == before and records.map(it => it.is_spent(repertoire)) == [false, true]
}

test "a link adds its play even if the id that's suggested has been used" {
  var repertoire = two_plays(), records = List<LinkRecord>()
  for outline in [restyled[0], jailbreak, restyled[1]] {
    records.push(next(repertoire, records, "jail", puzzle.vet(outline)))
    admit(edit repertoire, records)
    expect repertoire.plays[repertoire.showing else ""].outline == outline
  }

  expect repertoire.plays.size == 4 and records.map(it => it.turn) == [0, 1, 2]
}
