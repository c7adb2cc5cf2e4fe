// The theater's season. Each play runs for three nights, to three different audiences.
import json { Json }
import ./performance { Performance }
import ./script { Script }
import ./stage { Fact }
import ./words { Actor, Prop, Thing }

pub type Backdrop = morning | courtyard | forest | seaside | midnight

pub Backdrop is Json

// `draft` is the script as the playwright left it, and `opening` is how the stage is set.
pub data Play { title: Text, blurb: Text, backdrop: Backdrop, opening: List<Fact>, draft: Script }

// `solution` shows that the wishes can be granted. Any other way to grant them is as good.
pub data Night {
  play: Int,
  audience: Text,
  request: Text,
  wishes: List<Fact>,
  solution: Script,
  review: Text,
}

fn written(text: Str) -> Script { script.parse(text) else panic("not a script: {text}") }

pub const plays: List<Play> = [
  Play {
    title: "Duck Soup",
    blurb: "The words are fixed, but the punctuation is yours. Click a gap below, or drag a mark, and then perform the play.",
    backdrop: :morning,
    opening: [:has(:king, :crown)],
    draft: written("guards cook duck. king guards crown, duck."),
  },
  Play {
    title: "The Cook’s Pardon",
    blurb: "The cook is in the cage, and the duck is on the throne. Beware: what’s guarded can’t be touched, even to help it.",
    backdrop: :courtyard,
    opening: [:is_in(:cook, :cage), :has(:duck, :crown)],
    draft: written("duck, guards crown cook. king, seal, duck free cook."),
  },
  Play {
    title: "The Queen Returns",
    blurb: "The queen waits in the wings until someone RINGS the bell. Anyone can be hounded off again, unless they DUCK.",
    backdrop: :forest,
    opening: [:is_in(:queen, :wings)],
    draft: written("cook rings. guards crown seal. queen hounds duck. cook guards queen."),
  },
  Play {
    title: "A Fine Kettle of Seal",
    blurb: "The seal is in the soup. Whoever FOOLS someone trades places with them, crown and all.",
    backdrop: :seaside,
    opening: [:is_in(:seal, :pot), :has(:king, :crown)],
    draft: written("cook fools seal. king guards cook. duck, fools crown seal. guards duck."),
  },
  Play {
    title: "Much Ado About Rings",
    blurb: "Whoever BEARS a prop takes it. RINGS may be the jewelry, or the bell.",
    backdrop: :midnight,
    opening: [:has(:queen, :crown)],
    draft: written(
      "queen bears rings. duck rings. bears crown seal. fools, queen, hounds seal duck."
    ),
  },
]

pub const nights: List<Night> = [
  Night {
    play: 0,
    audience: "The Duck Fanciers’ Club",
    request: "We hear the duck gets cooked. Surely one little comma could save it?",
    wishes: [:is_in(:duck, :boards), :has(:king, :crown)],
    solution: written("guards, cook duck. king guards crown, duck."),
    review: "Never has so much been owed to one comma.",
  },
  Night {
    play: 0,
    audience: "The Pond Royalists",
    request: "Saving the duck isn’t enough. We want to see it reign.",
    wishes: [:is_in(:duck, :boards), :has(:duck, :crown)],
    solution: written("guards, cook duck. king, guards crown duck."),
    review: "At last, a monarch who can swim.",
  },
  Night {
    play: 0,
    audience: "The Palace Kitchen Staff",
    request: "Thirty years we’ve made his soup. Tonight he can be in it.",
    wishes: [:is_in(:king, :pot)],
    solution: written("guards cook duck, king. guards crown duck."),
    review: "Rich, tender and perfectly seasoned.",
  },
  Night {
    play: 1,
    audience: "The Cook’s Relations",
    request: "Let our boy out, but don’t give him the crown. It would go to his head.",
    wishes: [:is_in(:cook, :boards), :has(:duck, :crown)],
    solution: written("duck guards crown, cook. king, seal, duck free cook."),
    review: "We wept. The duck was very dignified.",
  },
  Night {
    play: 1,
    audience: "The Royal Bathing Society",
    request: "A king should have his crown, and a good hot bath to wear it in.",
    wishes: [:has(:king, :crown), :is_in(:king, :pot)],
    solution: written("duck, guards crown, cook king. seal, duck free cook."),
    review: "A warm, bubbling performance.",
  },
  Night {
    play: 1,
    audience: "The Restaurant Critics",
    request: "We’ve tasted his cooking. Whatever the last line says, he stays in.",
    wishes: [:is_in(:cook, :cage)],
    solution: written("duck guards crown, cook. king, seal duck, free cook."),
    review: "Justice is served, and for once it’s well done.",
  },
  Night {
    play: 2,
    audience: "The Loyal Ladies-in-Waiting",
    request: "We’ve waited long enough. Bring her back and give her the crown.",
    wishes: [:is_in(:queen, :boards), :has(:queen, :crown)],
    solution: written("cook rings. guards crown seal, queen. hounds duck. cook guards queen."),
    review: "Worth the wait, and we should know.",
  },
  Night {
    play: 2,
    audience: "A Coach Party of Foxes",
    request: "No reason. We’d just like to see those hounds behind bars.",
    wishes: [:is_in(:hounds, :cage)],
    solution: written("cook rings. guards crown, seal queen, hounds, duck. cook guards queen."),
    review: "The feel-good hit of the hunting season.",
  },
  Night {
    play: 2,
    audience: "The Escaped Prisoners’ Choir",
    request: "Put the guards in hot water, but don’t let it splash the queen.",
    wishes: [:is_in(:guards, :pot), :is_in(:queen, :boards)],
    solution: written("cook rings, guards crown, seal, queen. hounds duck, cook guards, queen."),
    review: "We’d do time to see it again.",
  },
  Night {
    play: 3,
    audience: "The Harbor Pilots",
    request: "The seal for king, the king for supper, and leave the duck out of it.",
    wishes: [:has(:seal, :crown), :is_in(:king, :pot), :is_in(:duck, :boards)],
    solution: written("cook fools seal, king. guards, cook duck. fools crown seal. guards duck."),
    review: "It has our seal of approval.",
  },
  Night {
    play: 3,
    audience: "The Students of Irony",
    request: "Give the guards all the power, and then lock them up with it.",
    wishes: [:has(:guards, :crown), :is_in(:guards, :cage)],
    solution: written("cook fools seal. king guards cook, duck. fools crown, seal guards, duck."),
    review: "We hated it, by which we mean the opposite.",
  },
  Night {
    play: 3,
    audience: "The Pond Royalists, again",
    request: "Jail the king and crown the duck. And we want it raw.",
    wishes: [:is_in(:king, :cage), :has(:duck, :crown), :is_in(:duck, :boards)],
    solution: written("cook, fools seal king. guards, cook duck. fools crown seal, guards, duck."),
    review: "The revolution will be punctuated.",
  },
  Night {
    play: 4,
    audience: "The Guild of Jesters",
    request: "Fools have always run the country. Make it official, and lose the seal.",
    wishes: [:has(:fools, :crown), :is_in(:fools, :boards), :is_in(:seal, :wings)],
    solution: written(
      "queen bears rings. duck rings. bears crown seal, fools. queen hounds seal, duck."
    ),
    review: "A sober and realistic drama.",
  },
  Night {
    play: 4,
    audience: "The Tragic Poets",
    request: "A queen, crowned and caged, while a mere duck walks free. Break our hearts.",
    wishes: [:has(:queen, :crown), :is_in(:queen, :cage), :is_in(:duck, :boards)],
    solution: written(
      "queen bears rings. duck rings. bears crown, seal fools, queen. hounds, seal duck."
    ),
    review: "We haven’t been so happily miserable in years.",
  },
  Night {
    play: 4,
    audience: "The Whole Town",
    request: "It’s closing night. The duck gets the throne, and the seal gets to propose.",
    wishes: [:has(:duck, :crown), :is_in(:duck, :boards), :has(:seal, :rings)],
    solution: written(
      "queen bears rings. duck rings, bears crown. seal fools queen. hounds, seal duck."
    ),
    review: "They lived happily ever after. Period.",
  },
]

pub fn Play.perform(self, script: Script) -> Performance {
  claim performance.is_performance_of(
    result,
    stage.set_up(@opening),
    performance.cues_in(script.sentences()),
  )
  claim never panics

  performance.perform(stage.set_up(@opening), script)
}

// Whatever the script's words could name is on stage.
fn Play.mentions(self, thing: Thing) -> Bool {
  @draft.tokens.any(token => token.word == thing.word())
}

pub fn Play.cast(self) -> List<Actor> { Actor.all.filter(actor => @mentions(:actor(actor))) }

pub fn Play.props(self) -> List<Prop> { Prop.all.filter(prop => @mentions(:prop(prop))) }

fn is_solved(night: Night) -> Bool {
  play = plays[night.play]
  night.solution.has_words_of(play.draft) and play.perform(night.solution).grants(night.wishes)
}

// The build performs every night's solution.
const is_every_night_solved: Bool = nights.all(is_solved)

pub proof fn every_request_can_be_met() { claim is_every_night_solved }
