import ./puzzle { Outline }
import ./repertoire { Repertoire }
import ./script { Mark, Script }

pub const jailbreak = Outline {
  title: "Jailbreak",
  backdrop: :courtyard,
  draft: "guards crown seal. duck fools seal. cook, duck free queen.",
  opening: [:is_in(:queen, :cage)],
  wishes: [:has(:fools, :crown), :is_in(:duck, :boards)],
}

pub const jailbreak_solution = "guards crown seal, duck, fools. seal, cook, duck free queen."

// This has the title and the words of the season's first play.
pub const duck_soup = Outline {
  title: "Duck Soup",
  backdrop: :morning,
  draft: "guards cook duck. king guards crown, duck.",
  opening: [:has(:duck, :crown)],
  wishes: [:is_in(:duck, :boards)],
}

pub const duck_soup_solution = "guards, cook duck. king guards crown, duck."

// A draft that's as long as any may be.
pub const fourteen_words =
  "cook guards duck seal hounds fools duck guards seal crown hounds cook guards duck."

pub fn written(text: Str) -> Script { script.parse(text) else panic("not a script: {text}") }

// Tries every mark in every gap, by counting in base 3.
pub fn for_every_punctuation(draft: Script, visit: fn(Script)) {
  gaps = draft.tokens.size - 1
  var script = copy draft
  for number in 0..3.pow(gaps) {
    for gap in 0..gaps { script.set_mark(gap, Mark.all[number / 3.pow(gap) % 3]) }
    visit(script)
  }
}

pub const reordered = Outline { ..jailbreak, wishes: jailbreak.wishes.reversed() }

pub const restyled: List<Outline> = [
  Outline { ..jailbreak, title: "Jailbreak II" },
  Outline { ..jailbreak, backdrop: :forest },
]

// Jailbreak and Duck Soup, each with its star. Duck Soup is showing.
pub fn two_plays() -> Repertoire {
  var repertoire = Repertoire {}
  for (id, outline) in [("jail", jailbreak), ("soup", duck_soup)] {
    repertoire.put_on(id, puzzle.vet(outline))
    repertoire.change_progress(id, outline, it => it.please(0))
  }

  repertoire
}
