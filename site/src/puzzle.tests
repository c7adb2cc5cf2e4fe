import ./endings { Change }
import ./helpers { for_every_punctuation, fourteen_words, jailbreak, jailbreak_solution }
import ./script { Mark, Token }
import ./stage { Place }
import ./words { Word }
import ./performance

fn refusal_of(outline: Outline) -> Refusal? {
  _ = vet(outline) catch refusal { return refusal }
  none
}

fn with_draft(draft: Str) -> Outline {
  Outline { ..jailbreak, draft, opening: [], wishes: [:is_in(:duck, :boards)] }
}

fn with_wishes(wishes: [Fact]) -> Outline { Outline { ..jailbreak, wishes } }

fn with_title(title: Str) -> Outline { Outline { ..jailbreak, title } }

// The hints that are given from a script, and where they lead.
fn follow_hints(puzzle: Puzzle, from: Script) -> (List<Change>, Script) {
  var hints = List<Change>(), marked = copy from
  while puzzle.hint(marked, []) is some(:change(next)) and hints.size < most_words {
    marked.set_mark(next.gap, next.mark)
    hints.push(next)
  }

  (hints, marked)
}

test "Jailbreak has five endings, and four hints solve it" {
  puzzle = vet(jailbreak)
  (hints, solved) = follow_hints(puzzle, puzzle.play.draft)
  expect puzzle.ending_count == 5 and puzzle.winners.size == 2
  expect hints.size == 4 and hints[0] == Change { gap: 2, mark: :comma }
  expect solved.text() == jailbreak_solution
}

test "a play is refused if it can't be solved, or needs no solving" {
  expect refusal_of(with_wishes([:has(:fools, :crown), :is_in(:fools, :pot)])) == some(:ungrantable)
  expect refusal_of(with_wishes([:has(:duck, :crown)])) == some(:already_granted)
  expect refusal_of(Outline { ..jailbreak, opening: jailbreak.opening + [:is_in(:guards, :cage)] })
    is some(:no_ending(Stop { line: 0, reason: :impossible(_, :doer_is_stuck(:guards, :cage)) }))
}

test "a draft has 3 to 14 words, which name six actors at most" {
  expect refusal_of(with_draft("guards duck.")) == some(:too_few_words(2))
  expect refusal_of(with_draft("guards cook duck.")) is none
  expect refusal_of(with_draft(fourteen_words)) is none
  expect refusal_of(with_draft("cook {fourteen_words}")) == some(:too_many_words(15))
  expect refusal_of(with_draft("guards crown cook. duck fools king. seal, duck free queen."))
    == some(:too_many_actors(7))
  expect refusal_of(with_draft("guards cook goose.")) == some(:unreadable_draft)
}

test "there are one to three different wishes, about what the draft names" {
  (crowned, free) = (jailbreak.wishes[0], jailbreak.wishes[1])
  three: List<Fact> = [crowned, free, :is_in(:queen, :boards)]
  expect refusal_of(with_wishes([])) == some(:no_wishes)
  expect refusal_of(with_wishes([crowned])) is none and refusal_of(with_wishes(three)) is none
  expect refusal_of(with_wishes(three + [:is_in(:cook, :boards)])) == some(:too_many_wishes)
  expect refusal_of(with_wishes([crowned, free, crowned])) == some(:repeated_wish)
  for stranger in [Fact.is_in(:king, :boards), :has(:duck, :rings)] {
    expect refusal_of(with_wishes([crowned, stranger])) == some(:not_in_the_draft(stranger))
    expect refusal_of(Outline { ..jailbreak, opening: [stranger] })
      == some(:not_in_the_draft(stranger))
  }
}

test "an opening can't have one actor in two places, or one prop in two hands" {
  for opening in [
    [Fact.is_in(:queen, :cage), :is_in(:queen, :pot)],
    [Fact.has(:queen, :crown), :has(:duck, :crown)],
  ] {
    expect refusal_of(Outline { ..jailbreak, opening }) == some(:muddled_opening)
  }
}

test "a title has 1 to 30 characters, however many bytes they take" {
  letter = each("W", "é", "e\u{301}", "🦆", "👩\u{200d}🍳")
  expect refusal_of(with_title(letter)) is none
  expect refusal_of(with_title(letter.repeat(30))) is none
  expect refusal_of(with_title(letter.repeat(31))) == some(:long_title)
}

test "a title that can't be seen is no title" {
  expect refusal_of(with_title(each("", "  ", "\u{a0}\n", "\u{200b}"))) == some(:no_title)
}

// Most strings of words can't be performed at all, so these start from one that can.
const fertile_words: List<Word> = [:cook, :guards, :duck, :seal, :hounds, :fools, :crown, :duck]

type Edits = List<(u8, Word)> where it.size <= 2
type Settings = List<(u8, u8)> where it.size <= 3

fn fact_in(play: Play, setting: (u8, u8)) -> Fact {
  (actor, kind) = (play.cast()[Int(setting.0) % play.cast().size], Int(setting.1) % 6)
  if play.props().get(kind - 4) is some(prop) { return :has(actor, prop) }
  :is_in(actor, Place.all[kind % 4])
}

test "a play is accepted just when trying every punctuation says so, and its hints solve it" (
  edits: Edits,
  marks: [Mark; 7],
  opening: Settings,
  wish: (u8, u8),
  start: [Mark; 7],
) {
  set_time_limit(120s)
  var tokens =
    List.filled_by(8, at => Token { word: fertile_words[at], mark: marks.get(at) else :period })
  for (at, word) in edits { tokens[Int(at) % 8].word = word }
  bare = with_draft(script.spell(tokens))
  bare_play = bare.play() catch refusal {
    expect refusal is :too_many_actors(_)
    return
  }

  set = stage.set_up(opening.map(setting => fact_in(bare_play, setting)))
  outline = Outline { ..bare, opening: stage.facts_of(set), wishes: [fact_in(bare_play, wish)] }
  var seen = Set<endings.Ending>(), solutions = List<Script>()
  for_every_punctuation(bare_play.draft, tried => {
    show = performance.perform(set, tried)
    if show.stop is none { seen.add(stage.facts_of(show.last_stage())) }
    if show.grants(outline.wishes) { solutions.push(tried) }
  })

  is_fair = not solutions.is_empty() and not solutions.has(bare_play.draft)
  expect (refusal_of(outline) is none) == is_fair
  expect (refusal_of(Outline { ..outline, wishes: [] }) is some(:no_ending(_))) == seen.is_empty()
  if not is_fair { return }
  puzzle = vet(outline)
  expect puzzle.ending_count == seen.size and puzzle.winners.size == solutions.size
  var marked = copy bare_play.draft
  for gap, mark in start { marked.set_mark(gap, mark) }
  expect solutions.has(follow_hints(puzzle, marked).1)
}
