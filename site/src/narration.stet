// Puts the rules' values into plain English.
import ./endings { Hint }
import ./grammar { Clause, Deed, Nonsense }
import ./manuscript { Objection, Typo }
import ./performance { Beat, Reason }
import ./puzzle { Refusal, fewest_words, longest_title, most_actors, most_wishes, most_words }
import ./script { Script }
import ./stage { Fact, Obstacle, Place }
import ./words { Actor, Thing, Verb, Word }

pub fn capitals(word: Word) -> Text { word.name.upper_ascii() }

pub fn capitalized(text: Str) -> Text { "{text[..1].upper_ascii()}{text[1..]}" }

fn sentence(text: Str) -> Text { "{capitalized(text)}." }

fn the(thing: Thing) -> Text { "the {thing.word().name}" }

pub fn the_actor(actor: Actor) -> Text { the(:actor(actor)) }

fn listed(items: [Text]) -> Text {
  if items.size < 2 { return items.join("") }
  "{items[..items.size - 1].join(", ")} and {items[items.size - 1]}"
}

pub fn is_or_are(is_plural: Bool) -> Str {
  if is_plural { "are" } else { "is" }
}

fn has_or_have(is_plural: Bool) -> Str {
  if is_plural { "have" } else { "has" }
}

pub table whereabouts(place: Place) -> Str {
  :boards => "free"
  :cage   => "in the cage"
  :pot    => "in the pot"
  :wings  => "in the wings"
}

// What the doers of an action do, such as "seal the king in the cage".
fn predicate(verb: Verb, targets: [Thing]) -> Text {
  whom = listed(targets.map(the))
  match verb {
    :duck => "duck down"
    :ring => "rings the bell"
    :seal => "seal {whom} in the cage"
    :hound => "hounds {whom} off the stage"
    :bear => "bears {whom} away"
    :cook | :crown | :free | :guard | :fool => "{verb.word.name} {whom}"
  }
}

pub fn of_clause(clause: Clause) -> Text {
  predicates = clause.actions.map(verb => predicate(verb, clause.targets))
  sentence("{listed(clause.doers.map(the))} {predicates.join(", then ")}")
}

fn of_deed(deed: Deed) -> Text {
  targets: List<Thing> = if deed.target is some(target) { [target] } else { [] }
  of_clause(Clause { doers: deed.doers, actions: [deed.verb], targets })
}

fn of_attempt(deed: Deed) -> Text {
  tries = if deed.verb.is_plural { "try" } else { "tries" }
  whom = if deed.target is some(target) { " {the(target)}" } else { " down" }
  action = if deed.verb == :ring { "ring the bell" } else { "{deed.verb.name}{whom}" }
  "{listed(deed.doers.map(the))} {tries} to {action}"
}

pub fn of_beat(beat: Beat) -> Text {
  match beat.effect {
    :blocked(guardian, ward) => {
      guarding = "{the_actor(guardian)} {is_or_are(guardian.is_plural)} guarding {the(ward)}"
      sentence("{of_attempt(beat.deed)}, but {guarding}")
    }
    :missed(actor) => {
      sentence("{of_attempt(beat.deed)}, but {the_actor(actor)} ducked in time")
    }
    :rang(returning) if not returning.is_empty() => {
      "{of_deed(beat.deed)} Enter {listed(returning.map(the_actor))}."
    }
    :traded(_, _) => "{of_deed(beat.deed)} They trade everything."
    else => of_deed(beat.deed)
  }
}

// A deed without its doers, such as "the cooking of the queen".
fn the_deed(deed: Deed) -> Text {
  whom = if deed.target is some(target) { " of {the(target)}" } else { "" }
  "the {deed.verb.name}ing{whom}"
}

// What the reading notes about a beat, if it was foiled.
pub fn of_foil(beat: Beat) -> Text? {
  match beat.effect {
    :blocked(guardian, _) => sentence("{the_actor(guardian)} blocked {the_deed(beat.deed)}")
    :missed(actor) => sentence("{the_deed(beat.deed)} missed, because {the_actor(actor)} ducked")
    else => none
  }
}

// What the reading notes about a stop. It already says what's wrong with nonsense.
pub fn of_stop(reason: Reason) -> Text {
  if reason is :nonsense(_) {
    return "The play stopped here, because this sentence is nonsense."
  }

  "The play stopped here. {of_reason(reason)}"
}

pub fn of_nonsense(nonsense: Nonsense) -> Text {
  word = capitals(nonsense.word)
  match nonsense.flaw {
    :not_a_thing => "{word} is only an action, and a thing has to go here."
    :not_an_action => "{word} is only a thing, and an action has to go here."
    :no_action => "The sentence ends at {word}, before anyone does anything."
    :needs_one_doer => "As an action, {word} needs just one doer, as in KING {word}."
    :needs_several_doers => "As an action, {word} needs several doers, as in GUARDS {word}."
    :needs_a_target => "As an action, {word} needs someone or something to be done to."
    :takes_no_target => "As an action, {word} isn’t done to anyone, so nothing can follow it."
    :repeated => "{word} is in the same list twice."
    :runs_on => "The sentence runs off the rails at {word}. It needs a mark before that."
  }
}

fn of_obstacle(obstacle: Obstacle) -> Text {
  match obstacle {
    :prop_cant_act(_) => "props can’t act"
    :doer_is_stuck(actor, place) => fact_clause(:is_in(actor, place))
    :no_target => "there’s nobody to do it to"
    :aimed_at_self(actor) => "{the_actor(actor)} can’t be on both ends of that"
    :offstage(thing) => "{the(thing)} {is_or_are(thing.is_plural())} off in the wings"
    :needs_an_actor(_) => "that can’t be done to a prop"
    :needs_a_prop(_) => "only a prop can be carried"
    :already_in(actor, place) =>
      "{the_actor(actor)} {is_or_are(actor.is_plural)} already {whereabouts(place)}"
    :already_has(actor, prop) =>
      "{the_actor(actor)} already {has_or_have(actor.is_plural)} {the(:prop(prop))}"
    :nothing_to_trade => "they have nothing to trade"
  }
}

pub fn of_reason(reason: Reason) -> Text {
  match reason {
    :nonsense(nonsense) => of_nonsense(nonsense)
    :impossible(deed, obstacle) => sentence("{of_attempt(deed)}, but {of_obstacle(obstacle)}")
  }
}

fn fact_clause(fact: Fact) -> Text {
  match fact {
    :is_in(actor, place) => "{the_actor(actor)} {is_or_are(actor.is_plural)} {whereabouts(place)}"
    :has(actor, prop) => "{the_actor(actor)} {has_or_have(actor.is_plural)} {the(:prop(prop))}"
  }
}

pub fn of_fact(fact: Fact) -> Text { sentence(fact_clause(fact)) }

pub fn of_facts(facts: [Fact]) -> Text {
  if facts.is_empty() { return "Everyone is free and empty-handed." }
  places = Place.all.filter_map(place => of_company(facts, place))
  (places + facts.filter(fact => fact is :has(_, _)).map(of_fact)).join(" ")
}

// One sentence for all who are in a place, if anyone is.
fn of_company(facts: [Fact], place: Place) -> Text? {
  company =
    Actor.all.filter(actor => facts.has(:is_in(actor, place))).map(actor => Thing.actor(actor))
  if company.is_empty() { return none }
  sentence(
    "{listed(company.map(the))} {is_or_are(grammar.are_several(company))} {whereabouts(place)}"
  )
}

pub fn of_hint(script: Script, hint: Hint?) -> Text {
  match hint {
    none => "Don’t change a thing. Just perform it."
    some(:change(change)) => {
      mark = if change.mark == :blank { "no mark" } else { "a {change.mark.name}" }
      "Try {mark} {between(script, change.gap)}."
    }
    some(:unpin(gap)) => "No solution fits your pins. Take out the one {between(script, gap)}."
  }
}

fn between(script: Script, gap: Int) -> Text {
  "between {capitals(script.tokens[gap].word)} and {capitals(script.tokens[gap + 1].word)}"
}

pub table meaning(verb: Verb) -> Str {
  :cook  => "Puts someone in the pot."
  :seal  => "Shuts someone in the cage."
  :free  => "Lets someone out of the cage or the pot."
  :crown => "Moves the crown onto someone’s head."
  :duck  => "The doers crouch, each to dodge one deed that’s aimed at them."
  :guard => "While free, the doer blocks others’ deeds that are aimed at what’s guarded, even kind ones."
  :hound => "Chases someone off into the wings."
  :ring  => "Rings the bell, which calls everyone back from the wings."
  :fool  => "Trades places and props with someone. It’s the one thing that a prisoner can do."
  :bear  => "Takes a prop, even from someone else."
}

pub fn of_word(word: Word) -> Text {
  as_thing = word.thing.map(thing => "As a thing: {the(thing)}.") else "Never a thing."
  as_action = word.verb.map(verb => "As an action: {meaning(verb)}") else "Never an action."
  "{as_thing} {as_action}"
}

pub fn of_objection(objection: Objection) -> Text {
  match objection {
    :typo(typo) => of_typo(typo)
    :refusal(refusal) => of_refusal(refusal)
    :twin => "Another of your plays is exactly the same."
  }
}

fn of_typo(typo: Typo) -> Text {
  match typo {
    :no_words => "The draft has no words yet."
    :unknown_word(word) => "{word} isn’t in the theater’s vocabulary."
    :stray_mark => "Each comma or period has to come straight after a word."
    :last_comma => "The draft can’t end with a comma."
  }
}

pub fn of_refusal(refusal: Refusal) -> Text {
  match refusal {
    :unreadable_draft => "The draft isn’t made of the theater’s words and marks."
    :too_few_words(count) => "The draft is too short. It has {count.with_noun("word", "words")}, and needs at least {fewest_words}."
    :too_many_words(count) =>
      "The draft is too long. It has {count} words, and may have {most_words} at most."
    :too_many_actors(count) =>
      "The draft names {count} different actors, and the stage holds {most_actors} at most."
    :not_in_the_draft(fact) => "The draft lacks the words to say that {fact_clause(fact)}."
    :muddled_opening => "The opening puts someone or something in two places at once."
    :no_ending(stop) => "This play has no ending, however it’s punctuated. The draft stops at sentence {stop.line + 1}. {of_reason(stop.reason)}"
    :no_wishes => "The audience needs at least one wish."
    :too_many_wishes => "The audience may have {most_wishes} wishes at most."
    :repeated_wish => "Two of the wishes are the same."
    :ungrantable => "No punctuation grants all that the audience wishes."
    :already_granted => "The draft already grants the wishes, so there’s nothing to solve."
    :no_title => "The play needs a title."
    :long_title => "The title is too long. Its sign holds {longest_title} characters at most."
  }
}
