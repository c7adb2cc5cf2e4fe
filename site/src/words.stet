// The theater's vocabulary. Most of its words can be read as a thing or as an action.
import json { Json }

pub table Actor | word: Word | is_plural: Bool = false {
  king          | :king
  queen         | :queen
  cook          | :cook
  duck          | :duck
  seal          | :seal
  guards        | :guards    | true
  fools         | :fools     | true
  hounds        | :hounds    | true
  bears         | :bears     | true
}

pub table Prop | word: Word | is_plural: Bool {
  crown        | :crown     | false
  rings        | :rings     | true
}

pub Actor is Json
pub Prop is Json

pub type Thing = actor(Actor) | prop(Prop)

// Each action has only one spelling, so it suits either one doer or several, as in English: "king
// guards", but "guards cook".
pub table Verb | word: Word | is_plural: Bool | takes_target: Bool = true {
  cook         | :cook      | true
  duck         | :duck      | true            | false
  seal         | :seal      | true
  crown        | :crown     | true
  free         | :free      | true
  guard        | :guards    | false
  fool         | :fools     | false
  hound        | :hounds    | false
  bear         | :bears     | false
  ring         | :rings     | false           | false
}

pub table Word | thing: Thing?         | verb: Verb? {
  king         | some(:actor(:king))   | none
  queen        | some(:actor(:queen))  | none
  cook         | some(:actor(:cook))   | some(:cook)
  duck         | some(:actor(:duck))   | some(:duck)
  seal         | some(:actor(:seal))   | some(:seal)
  guards       | some(:actor(:guards)) | some(:guard)
  fools        | some(:actor(:fools))  | some(:fool)
  hounds       | some(:actor(:hounds)) | some(:hound)
  bears        | some(:actor(:bears))  | some(:bear)
  crown        | some(:prop(:crown))   | some(:crown)
  rings        | some(:prop(:rings))   | some(:ring)
  free         | none                  | some(:free)
}

pub fn Thing.word(self) -> Word {
  match self {
    :actor(actor) => actor.word
    :prop(prop) => prop.word
  }
}

pub fn Thing.is_plural(self) -> Bool {
  match self {
    :actor(actor) => actor.is_plural
    :prop(prop) => prop.is_plural
  }
}

// The tables agree: a word means a thing or an action exactly when that is spelled by the word.
pub proof fn meanings_match_spellings(word: Word, thing: Thing, verb: Verb) {
  claim (word.thing == some(thing)) == (thing.word() == word)
  claim (word.verb == some(verb)) == (verb.word == word)
}
