// A play as it stands in the workshop, where anything may be typed, and the report on it.
import json { Json }
import unicode
import ./endings { RunThrough }
import ./puzzle { Outline, Puzzle, Refusal, Survey, most_wishes }
import ./script { Mark, Token }
import ./season { Backdrop }
import ./stage { Fact, Place, Stage }
import ./words { Actor, Prop, Word }

// The opening and the wishes may be about words that have been removed. Those are left out of the
// play, but are kept here, so that a slip in typing loses nothing.
pub data Manuscript {
  title: Text = "",
  backdrop: Backdrop = :morning,
  draft: Text = "",
  opening: List<Fact> = [],
  wishes: [Fact?; most_wishes] = [none; most_wishes],
}

pub Manuscript is Json

pub fn of(outline: Outline) -> Manuscript {
  var wishes: [Fact?; most_wishes] = [none; most_wishes]
  for at in 0..most_wishes { wishes[at] = outline.wishes.get(at) }
  Manuscript {
    title: outline.title,
    backdrop: outline.backdrop,
    draft: outline.draft.upper_ascii(),
    opening: outline.opening,
    wishes,
  }
}

// Why what's typed isn't a draft.
pub type Typo = no_words | unknown_word(Text) | stray_mark | last_comma

// The words and the marks that have been typed, however they're spaced.
fn Manuscript.pieces(self) -> List<Text> {
  spaced = @draft.replace(",", " , ").replace(".", " . ")
  unicode.words(spaced).map(piece => piece.lower_ascii())
}

fn Manuscript.tokens(self) -> List<Token> {
  var tokens = List<Token>()
  for piece in @pieces() {
    if Mark.all.first_where(mark => mark.symbol == piece) is some(mark) {
      if tokens.last()?.mark != some(:blank) { fail Typo.stray_mark }
      tokens[tokens.size - 1].mark = mark
    } else {
      word = Word.from_name(piece) else fail Typo.unknown_word(piece.upper_ascii())
      tokens.push(Token { word, mark: :blank })
    }
  }

  if (tokens.last() else fail Typo.no_words).mark == :comma { fail Typo.last_comma }
  tokens[tokens.size - 1].mark = :period
  tokens
}

// These go by the words that are known, so the stage doesn't empty while one is half typed.
fn Manuscript.words(self) -> List<Word> { @pieces().filter_map(piece => Word.from_name(piece)) }

pub fn Manuscript.cast(self) -> List<Actor> {
  typed = @words()
  Actor.all.filter(actor => typed.has(actor.word))
}

pub fn Manuscript.props(self) -> List<Prop> {
  typed = @words()
  Prop.all.filter(prop => typed.has(prop.word))
}

fn Manuscript.is_named(self, fact: Fact) -> Bool { fact.is_about(@cast(), @props()) }

pub fn Manuscript.stage(self) -> Stage { stage.set_up(@opening.filter(fact => @is_named(fact))) }

pub fn Manuscript.wish(self, at: Size) -> Fact? {
  wish = try @wishes[at]
  if @is_named(wish) { wish } else { none }
}

pub fn Manuscript.tidy_title(self) -> Text { unicode.words(@title).join(" ") }

pub fn Manuscript.outline(self) -> Outline {
  Outline {
    title: @tidy_title(),
    backdrop: @backdrop,
    draft: script.spell(@tokens()),
    opening: stage.facts_of(@stage()),
    wishes: @wishes.filter_map(wish => wish).filter(wish => @is_named(wish)),
  }
}

pub fn Manuscript.place(edit self, actor: Actor, place: Place) {
  @opening.retain(fact => not (fact is :is_in(other, _) and other == actor))
  if place != :boards { @opening.push(:is_in(actor, place)) }
}

pub fn Manuscript.give(edit self, prop: Prop, holder: Actor?) {
  @opening.retain(fact => not (fact is :has(_, other) and other == prop))
  if holder is some(actor) { @opening.push(:has(actor, prop)) }
}

pub fn Manuscript.add_word(edit self, word: Word) {
  @draft = unicode.trim("{unicode.trim(@draft)} {word.name.upper_ascii()}")
}

// This takes the place of any mark that the draft ends with.
pub fn Manuscript.add_mark(edit self, mark: Mark) {
  if @pieces().last() is some("," | ".") { @take_back() }
  if not @pieces().is_empty() { @draft = "{unicode.trim(@draft)}{mark.symbol}" }
}

// Removes the last word or mark.
pub fn Manuscript.take_back(edit self) {
  last_size = (@pieces().last() else return).size
  typed = unicode.trim(@draft)
  @draft = unicode.trim(typed.first_bytes(typed.size - last_size))
}

// `endings` has a run-through for each ending. `winners` and `fewest_changes` are none until
// there's a wish, and the second is also none if nothing grants the wishes.
pub data Report { endings: List<RunThrough>, winners: Int?, fewest_changes: Int? }

fn report_on(survey: Survey) -> Report {
  (play, wishes) = (survey.play, survey.outline.wishes)
  found = endings.one_for_each_ending(survey.runs)
  if wishes.is_empty() {
    return Report { endings: found, winners: none, fewest_changes: none }
  }

  winners = puzzle.winners_among(survey.runs, play, wishes)
  Report {
    endings: found,
    winners: winners.size,
    fewest_changes: winners.map(winner => endings.changes(play.draft, winner.script).size).min(),
  }
}

// Why a manuscript can't be put on. A twin is only found when the play is saved.
pub type Objection = typo(Typo) | refusal(Refusal) | twin

pub type Ruling = ready(Puzzle) | refused(Objection)

// There's no report on a draft that can't be read, or that breaks a limit.
pub data Assessment { ruling: Ruling, report: Report? = none }

pub fn Manuscript.assess(self) -> Assessment {
  outline = @outline() catch typo { return Assessment { ruling: :refused(:typo(typo)) } }
  survey = outline.survey() catch refusal {
    return Assessment { ruling: :refused(:refusal(refusal)) }
  }

  ruling = Ruling.ready(survey.vet()) catch refusal { Ruling.refused(:refusal(refusal)) }
  Assessment { ruling, report: report_on(survey) }
}
