// The rules of the stage, as `Stage.act` is proved to keep them. None of this runs. It's written
// apart from the code, so that one slip can't change both.
import ./grammar { Deed }
import ./stage { Obstacle, Stage }
import ./words { Actor, Prop, Thing }

pub spec fn is_possible(stage: Stage, deed: Deed) -> Bool {
  every obstacle: Obstacle { not is_in_the_way(stage, deed, obstacle) }
}

// All that can make a deed impossible. Several of these may be true at once.
pub spec fn is_in_the_way(stage: Stage, deed: Deed, obstacle: Obstacle) -> Bool {
  match obstacle {
    :prop_cant_act(prop) => deed.doers.has(:prop(prop))
    :doer_is_stuck(actor, place) => deed.doers.has(:actor(actor))
      and stage.place_of(actor) == place
      and (place == :wings or (place != :boards and deed.verb != :fool))
    :no_target => deed.verb.takes_target and deed.target is none
    :aimed_at_self(actor) => is_aimed_at(deed, :actor(actor)) and deed.doers.has(:actor(actor))
    :offstage(thing) => needs(deed, thing) and is_in_the_wings(stage, thing)
    :needs_an_actor(prop) => is_aimed_at(deed, :prop(prop)) and deed.verb is not (:guard | :bear)
    :needs_a_prop(actor) => is_aimed_at(deed, :actor(actor)) and deed.verb == :bear
    :already_in(actor, place) => is_aimed_at(deed, :actor(actor))
      and stage.place_of(actor) == place
      and match place {
        :boards => deed.verb == :free
        :cage | :pot => deed.verb is :cook | :seal | :hound
        :wings => false
      }
    :already_has(actor, prop) => stage.holder_of(prop) == some(actor) and hands(deed, prop, actor)
    :nothing_to_trade => match (deed.verb, deed.doers[0], deed.target) {
      (:fool, :actor(one), some(:actor(other))) => stage.place_of(one) == stage.place_of(other)
        and is_empty_handed(stage, one)
        and is_empty_handed(stage, other)
      else => false
    }
  }
}

spec fn is_aimed_at(deed: Deed, thing: Thing) -> Bool {
  deed.verb.takes_target and deed.target == some(thing)
}

// A deed needs its target, and a crowning needs the crown too.
spec fn needs(deed: Deed, thing: Thing) -> Bool {
  is_aimed_at(deed, thing) or (deed.verb == :crown and thing == :prop(:crown))
}

// Whether the deed is meant to hand this prop to this actor.
spec fn hands(deed: Deed, prop: Prop, actor: Actor) -> Bool {
  match deed.verb {
    :crown => prop == :crown and deed.target == some(:actor(actor))
    :bear => deed.target == some(:prop(prop)) and deed.doers[0] == :actor(actor)
    else => false
  }
}

spec fn is_in_the_wings(stage: Stage, thing: Thing) -> Bool {
  match thing {
    :actor(actor) => stage.place_of(actor) == :wings
    :prop(prop) => stage.holder_of(prop) is some(holder) and stage.place_of(holder) == :wings
  }
}

spec fn is_empty_handed(stage: Stage, actor: Actor) -> Bool {
  every prop: Prop { stage.holder_of(prop) != some(actor) }
}
