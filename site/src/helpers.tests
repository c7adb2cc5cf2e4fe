import ./script { Mark, Script }

pub fn written(text: Str) -> Script { script.parse(text) else panic("not a script: {text}") }

// Tries every mark in every gap, by counting in base 3.
pub fn for_every_punctuation(draft: Script, visit: fn(Script)) {
  gaps = draft.tokens.size - 1
  var script = copy draft
  for number in 0..3.pow(gaps) {
    for gap in 0..gaps { script.set_mark(gap, Mark.all[number / 3.pow(gap) % 3]) }
    visit(script)
  }
}
