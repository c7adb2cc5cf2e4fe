// The rules of the stage, as `Stage.act` is proved to keep them. None of this runs. It's written
// apart from the code, so that one slip can't change both.
import ./grammar { Deed }
import ./stage { Effect, Obstacle, Place, Stage }
import ./words { Actor, Prop, Thing }

pub spec fn is_possible(stage: Stage, deed: Deed) -> Bool {
  every obstacle: Obstacle { not is_in_the_way(stage, deed, obstacle) }
}

// All that can make a deed impossible. Several of these may be true at once.
pub spec fn is_in_the_way(stage: Stage, deed: Deed, obstacle: Obstacle) -> Bool {
  match obstacle {
    :prop_cant_act(prop) => deed.doers.has(:prop(prop))
    :doer_is_stuck(actor, place) => deed.doers.has(:actor(actor))
      and stage.place_of(actor) == place
      and (place == :wings or (place != :boards and deed.verb != :fool))
    :no_target => deed.verb.takes_target and deed.target is none
    :aimed_at_self(actor) => is_aimed_at(deed, :actor(actor)) and deed.doers.has(:actor(actor))
    :offstage(thing) => needs(deed, thing) and is_in_the_wings(stage, thing)
    :needs_an_actor(prop) => is_aimed_at(deed, :prop(prop)) and deed.verb is not (:guard | :bear)
    :needs_a_prop(actor) => is_aimed_at(deed, :actor(actor)) and deed.verb == :bear
    :already_in(actor, place) => is_aimed_at(deed, :actor(actor))
      and stage.place_of(actor) == place
      and match place {
        :boards => deed.verb == :free
        :cage | :pot => deed.verb is :cook | :seal | :hound
        :wings => false
      }
    :already_has(actor, prop) => stage.holder_of(prop) == some(actor) and hands(deed, prop, actor)
    :nothing_to_trade => match (deed.verb, deed.doers[0], deed.target) {
      (:fool, :actor(one), some(:actor(other))) => stage.place_of(one) == stage.place_of(other)
        and is_empty_handed(stage, one)
        and is_empty_handed(stage, other)
      else => false
    }
  }
}

spec fn is_aimed_at(deed: Deed, thing: Thing) -> Bool {
  deed.verb.takes_target and deed.target == some(thing)
}

// A deed needs its target, and a crowning needs the crown too.
spec fn needs(deed: Deed, thing: Thing) -> Bool {
  is_aimed_at(deed, thing) or (deed.verb == :crown and thing == :prop(:crown))
}

// Whether the deed is meant to hand this prop to this actor.
spec fn hands(deed: Deed, prop: Prop, actor: Actor) -> Bool {
  match deed.verb {
    :crown => prop == :crown and deed.target == some(:actor(actor))
    :bear => deed.target == some(:prop(prop)) and deed.doers[0] == :actor(actor)
    else => false
  }
}

spec fn is_in_the_wings(stage: Stage, thing: Thing) -> Bool {
  match thing {
    :actor(actor) => stage.place_of(actor) == :wings
    :prop(prop) => stage.holder_of(prop) is some(holder) and stage.place_of(holder) == :wings
  }
}

spec fn is_empty_handed(stage: Stage, actor: Actor) -> Bool {
  every prop: Prop { stage.holder_of(prop) != some(actor) }
}

// The ward has a free guardian who isn't one of the doers, and the deed would touch it.
spec fn is_kept_from(stage: Stage, deed: Deed, ward: Thing) -> Bool {
  (needs(deed, ward) or (ward is :prop(prop) and trades(stage, deed, prop)))
    and stage.guardian_of(ward) is some(guardian)
    and not deed.doers.has(:actor(guardian))
}

spec fn trades(stage: Stage, deed: Deed, prop: Prop) -> Bool {
  deed.verb == :fool
    and stage.holder_of(prop) is some(holder)
    and counterpart(deed, holder) != holder
}

spec fn is_blocked(stage: Stage, deed: Deed) -> Bool {
  any ward: Thing { is_kept_from(stage, deed, ward) }
}

// A guardian steps in first, and then the duck isn't spent.
spec fn dodges(stage: Stage, deed: Deed, actor: Actor) -> Bool {
  is_aimed_at(deed, :actor(actor)) and stage.is_ducking(actor) and not is_blocked(stage, deed)
}

spec fn is_foiled(stage: Stage, deed: Deed) -> Bool {
  is_blocked(stage, deed) or any actor: Actor { dodges(stage, deed, actor) }
}

// All that a possible deed does to the stage.
pub spec fn is_stage_after(before: Stage, deed: Deed, after: Stage) -> Bool {
  (every actor: Actor { after.place_of(actor) == place_after(before, deed, actor) })
    and (every prop: Prop { after.holder_of(prop) == holder_after(before, deed, prop) })
    and (every ward: Thing { after.sworn_to(ward) == guardian_after(before, deed, ward) })
    and (every actor: Actor {
      after.is_ducking(actor) == is_ducking_after(before, deed, actor)
    })
}

pub spec fn place_after(before: Stage, deed: Deed, actor: Actor) -> Place {
  (place, is_target) = (before.place_of(actor), is_aimed_at(deed, :actor(actor)))
  if is_foiled(before, deed) { return place }
  match deed.verb {
    :cook if is_target => :pot
    :seal if is_target => :cage
    :hound if is_target => :wings
    :free if is_target => :boards
    :ring if place == :wings => :boards
    :fool => before.place_of(counterpart(deed, actor))
    else => place
  }
}

pub spec fn holder_after(before: Stage, deed: Deed, prop: Prop) -> Actor? {
  holder = before.holder_of(prop)
  if is_foiled(before, deed) { return holder }
  match (deed.verb, deed.doers[0], deed.target, holder) {
    (:crown, _, some(:actor(crowned)), _) if prop == :crown => crowned
    (:bear, :actor(bearer), some(:prop(borne)), _) if prop == borne => bearer
    (:fool, _, _, some(actor)) => counterpart(deed, actor)
    else => holder
  }
}

pub spec fn guardian_after(before: Stage, deed: Deed, ward: Thing) -> Actor? {
  match (deed.verb, deed.doers[0]) {
    (:guard, :actor(guardian)) if is_aimed_at(deed, ward) and not is_foiled(before, deed) =>
      guardian
    else => before.sworn_to(ward)
  }
}

pub spec fn is_ducking_after(before: Stage, deed: Deed, actor: Actor) -> Bool {
  (deed.verb == :duck and deed.doers.has(:actor(actor)))
    or (before.is_ducking(actor) and not dodges(before, deed, actor))
}

// The doer and the target of a fooling stand in for each other, and everyone else is left alone.
spec fn counterpart(deed: Deed, actor: Actor) -> Actor {
  match (deed.doers[0], deed.target) {
    (:actor(one), some(:actor(other))) if actor == one => other
    (:actor(one), some(:actor(other))) if actor == other => one
    else => actor
  }
}

// The effect, from which the narration and the sound are made, is a true report of a possible deed.
pub spec fn is_effect_of(before: Stage, deed: Deed, effect: Effect) -> Bool {
  (effect is :blocked(_, _) | :missed(_)) == is_foiled(before, deed) and match effect {
    :blocked(guardian, ward) =>
      is_kept_from(before, deed, ward) and before.guardian_of(ward) == some(guardian)
    :missed(actor) => dodges(before, deed, actor)
    :ducked(actors) => deed.verb == :duck and actors.map(actor => Thing.actor(actor)) == deed.doers
    :rang(returning) => deed.verb == :ring
      and every actor: Actor { returning.has(actor) == (before.place_of(actor) == :wings) }
    :guarded(guardian, ward) =>
      deed.verb == :guard and deed.doers[0] == :actor(guardian) and is_aimed_at(deed, ward)
    :gave(prop, actor) => hands(deed, prop, actor)
    :sent(actor, place) => deed.verb is :cook | :seal | :hound | :free
      and is_aimed_at(deed, :actor(actor))
      and place == place_after(before, deed, actor)
    :traded(one, other) =>
      deed.verb == :fool and deed.doers[0] == :actor(one) and is_aimed_at(deed, :actor(other))
  }
}
