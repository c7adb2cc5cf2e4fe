// Where everyone is, and what each action does to that.
import json { Json }
import ./grammar { Deed }
import ./rulebook
import ./words { Actor, Prop, Thing, Verb }

// An actor on the boards is free. The others can't act, except to fool their way out of the cage
// or the pot.
pub type Place = boards | cage | pot | wings

// Something that may be true of a stage. A play's opening and an audience's wishes are made of
// these.
pub type Fact = is_in(actor: Actor, place: Place) | has(actor: Actor, prop: Prop)

pub Fact is Json
pub Place is Json

// Whether the fact names only these actors and props.
pub fn Fact.is_about(self, cast: [Actor], props: [Prop]) -> Bool {
  match self {
    :is_in(actor, _) => cast.has(actor)
    :has(actor, prop) => cast.has(actor) and props.has(prop)
  }
}

// Why a deed is impossible.
pub type Obstacle =
  | prop_cant_act(Prop)
  | doer_is_stuck(Actor, Place)
  | no_target
  | aimed_at_self(Actor)
  | offstage(Thing)
  | needs_an_actor(Prop)
  | needs_a_prop(Actor)
  | already_in(Actor, Place)
  | already_has(Actor, Prop)
  | nothing_to_trade

// What comes of a deed that's possible. The last two are tries that come to nothing.
pub type Effect =
  | ducked(actors: List<Actor>)
  | rang(returning: List<Actor>)
  | guarded(guardian: Actor, ward: Thing)
  | gave(prop: Prop, to: Actor)
  | sent(actor: Actor, to: Place)
  | traded(Actor, Actor)
  | blocked(guardian: Actor, ward: Thing)
  | missed(Actor)

pub type Stage {
  places: Map<Actor, Place> = Map(),
  holders: Map<Prop, Actor> = Map(),
  guardians: Map<Thing, Actor> = Map(),
  ducking: Set<Actor> = Set(),
}

// The two facts can't both be true.
spec fn clash(one: Fact, other: Fact) -> Bool {
  one != other and match (one, other) {
    (:is_in(actor, _), :is_in(other_actor, _)) => actor == other_actor
    (:has(_, prop), :has(_, other_prop)) => prop == other_prop
    else => false
  }
}

// Unless the facts say otherwise, the actors are on the boards and nobody has the props.
pub fn set_up(facts: [Fact]) -> Stage {
  claim every fact in facts {
    result.shows(fact) or any other in facts { clash(fact, other) }
  }

  claim every actor: Actor {
    result.place_of(actor) == :boards or facts.has(:is_in(actor, result.place_of(actor)))
  }

  claim every prop: Prop {
    if result.holder_of(prop) is some(holder) { facts.has(:has(holder, prop)) }
  }

  claim every actor: Actor { not result.is_ducking(actor) }
  claim every ward: Thing { result.sworn_to(ward) is none }
  claim never panics

  var stage = Stage {}
  for fact in facts {
    match fact {
      :is_in(actor, place) => stage.places[actor] = place
      :has(actor, prop) => stage.holders[prop] = actor
    }
  }

  stage
}

// Who isn't free, and who has the props, which is all that an opening or an ending says.
pub fn facts_of(stage: Stage) -> List<Fact> {
  claim every fact: Fact {
    result.has(fact) == (stage.shows(fact) and fact is not :is_in(_, :boards))
  }

  places = Actor.all
    .filter(actor => stage.place_of(actor) != :boards)
    .map(actor => Fact.is_in(actor, stage.place_of(actor)))
  props = Prop.all.filter_map(prop => stage.holder_of(prop).map(holder => Fact.has(holder, prop)))
  places + props
}

pub fn Stage.place_of(self, actor: Actor) -> Place { @places.get(actor) else :boards }

pub fn Stage.holder_of(self, prop: Prop) -> Actor? { @holders.get(prop) }

pub fn Stage.is_ducking(self, actor: Actor) -> Bool { @ducking.has(actor) }

// Whoever last guarded the ward, free or not.
pub spec fn Stage.sworn_to(self, ward: Thing) -> Actor? { @guardians.get(ward) }

// A guardian counts only while free.
pub fn Stage.guardian_of(self, ward: Thing) -> Actor? {
  claim every actor: Actor {
    (result == some(actor)) == (@sworn_to(ward) == some(actor) and @place_of(actor) == :boards)
  }

  guardian = try @guardians.get(ward)
  if @place_of(guardian) == :boards { guardian } else { none }
}

pub fn Stage.shows(self, fact: Fact) -> Bool {
  claim if fact is :is_in(actor, place) { result == (@place_of(actor) == place) }
  claim if fact is :has(actor, prop) { result == (@holder_of(prop) == some(actor)) }

  match fact {
    :is_in(actor, place) => @place_of(actor) == place
    :has(actor, prop) => @holder_of(prop) == some(actor)
  }
}

spec fn names(deed: Deed, actor: Actor) -> Bool {
  deed.doers.has(:actor(actor)) or deed.target == some(:actor(actor))
}

// Does a deed, or fails with the Obstacle that makes it impossible.
pub fn Stage.act(edit self, deed: Deed) -> Effect {
  claim never panics

  // A deed is refused just when something is in its way, and the reason that's given is true.
  claim if succeeds { rulebook.is_possible(old self, deed) }
  claim if fails obstacle { rulebook.is_in_the_way(old self, deed, obstacle) }
  claim if fails { identical(self, old self) }

  // Any other deed changes just what the rulebook says, and its effect tells what happened.
  claim if succeeds { rulebook.is_stage_after(old self, deed, self) }
  claim if succeeds { rulebook.is_effect_of(old self, deed, result) }

  // The rest of these claims don't lean on the rulebook, in case that is wrong too.

  // Props never act. Nor does anyone in the wings, and all that a prisoner can do is fool someone.
  claim if succeeds {
    every doer in deed.doers {
      match doer {
        :prop(_) => false
        :actor(actor) => (old self).place_of(actor) == :boards
          or (deed.verb == :fool and (old self).place_of(actor) != :wings)
      }
    }
  }

  // Unless it's foiled, a deed does to its target what it says.
  claim if succeeds
      and result is not (:blocked(_, _) | :missed(_))
      and deed.target is some(:actor(target)) {
    match deed.verb {
      :cook => @place_of(target) == :pot
      :seal => @place_of(target) == :cage
      :hound => @place_of(target) == :wings
      :free => @place_of(target) == :boards
      :crown => @holder_of(:crown) == some(target)
      else => true
    }
  }

  // An actor is moved only by a deed that says so.
  claim every actor: Actor { is_fair_move(old self, self, deed, actor) }

  // A prop changes hands only by being crowned, borne or traded, and goes to someone who's named.
  claim every prop: Prop {
    if @holder_of(prop) != (old self).holder_of(prop) {
      deed.verb is :crown | :bear | :fool
        and (if @holder_of(prop) is some(holder) { names(deed, holder) } else { false })
    }
  }

  // Nobody ducks, and nothing gains a guardian, unless the deed says so.
  claim every actor: Actor {
    if @is_ducking(actor) and not (old self).is_ducking(actor) {
      deed.verb == :duck and deed.doers.has(:actor(actor))
    }
  }

  claim every ward: Thing {
    if @guardians.get(ward) != (old @guardians).get(ward) {
      deed.verb == :guard and deed.target == some(ward)
    }
  }

  // Whoever is ducking, or is guarded by someone other than the doers, comes to no harm.
  claim if deed.verb.takes_target
      and deed.target is some(:actor(target))
      and is_safe(old self, deed, target) {
    @place_of(target) == (old self).place_of(target)
  }

  // A guarded prop stays with whoever has it, unless its guardian is one of the doers.
  claim every prop: Prop {
    if (old self).guardian_of(:prop(prop)) is some(guardian)
        and not deed.doers.has(:actor(guardian)) {
      @holder_of(prop) == (old self).holder_of(prop)
    }
  }

  effect = @effect_of(deed)
  @apply(effect)
  prove every actor: Actor {
    @place_of(actor) == rulebook.place_after(old self, deed, actor)
  }

  prove every prop: Prop {
    @holder_of(prop) == rulebook.holder_after(old self, deed, prop)
  }

  prove every ward: Thing {
    @sworn_to(ward) == rulebook.guardian_after(old self, deed, ward)
  }

  prove every actor: Actor {
    @is_ducking(actor) == rulebook.is_ducking_after(old self, deed, actor)
  }

  effect
}

spec fn is_fair_move(before: Stage, after: Stage, deed: Deed, actor: Actor) -> Bool {
  is_target = deed.target == some(:actor(actor))
  (from, to) = (before.place_of(actor), after.place_of(actor))
  from == to or match deed.verb {
    :cook => is_target and to == :pot
    :seal => is_target and to == :cage
    :hound => is_target and to == :wings
    :free => is_target and to == :boards
    :ring => from == :wings and to == :boards
    :fool => names(deed, actor)
    :duck | :crown | :guard | :bear => false
  }
}

spec fn is_safe(stage: Stage, deed: Deed, actor: Actor) -> Bool {
  stage.is_ducking(actor)
    or (if stage.guardian_of(:actor(actor)) is some(guardian) {
      not deed.doers.has(:actor(guardian))
    } else {
      false
    })
}

fn Stage.effect_of(self, deed: Deed) -> Effect {
  claim if succeeds { rulebook.is_possible(self, deed) }
  claim if succeeds { rulebook.is_effect_of(self, deed, result) }
  claim if fails obstacle { rulebook.is_in_the_way(self, deed, obstacle) }

  doers = @able_actors(deed)
  if deed.verb == :duck { return :ducked(doers) }
  if deed.verb == :ring {
    return :rang(Actor.all.filter(actor => @place_of(actor) == :wings))
  }

  target = deed.target else fail Obstacle.no_target
  if target is :actor(actor) and deed.doers.has(target) { fail Obstacle.aimed_at_self(actor) }
  if @is_offstage(target) { fail Obstacle.offstage(target) }
  intended = @intent(doers[0], deed.verb, target)
  @foil(deed, target) else intended
}

fn Stage.able_actors(self, deed: Deed) -> List<Actor> {
  claim if succeeds { result.map(actor => Thing.actor(actor)) == deed.doers }
  claim if succeeds {
    every actor in result { can_act(@place_of(actor), deed.verb) }
  }

  claim if fails obstacle { rulebook.is_in_the_way(self, deed, obstacle) }

  var actors = List<Actor>()
  for doer in deed.doers {
    match doer {
      :prop(prop) => fail Obstacle.prop_cant_act(prop)
      :actor(actor) => {
        place = @place_of(actor)
        if not can_act(place, deed.verb) { fail Obstacle.doer_is_stuck(actor, place) }
        actors.push(actor)
      }
    }
  }

  actors
}

table can_act(place: Place, verb: Verb) -> Bool {
  :boards       | _     => true
  :cage or :pot | :fool => true
  _             | _     => false
}

// A prop leaves the stage with whoever has it.
fn Stage.is_offstage(self, thing: Thing) -> Bool {
  match thing {
    :actor(actor) => @place_of(actor) == :wings
    :prop(prop) => @holder_of(prop) is some(holder) and @place_of(holder) == :wings
  }
}

// What an action will do to its target if nothing foils it. The leader is the first of the doers.
fn Stage.intent(self, leader: Actor, verb: Verb, target: Thing) -> Effect {
  match (verb, target) {
    (:guard, _) => :guarded(leader, target)
    (:bear, :prop(prop)) => @give(prop, leader)
    (:bear, :actor(actor)) => fail Obstacle.needs_a_prop(actor)
    (_, :prop(prop)) => fail Obstacle.needs_an_actor(prop)
    (:crown, :actor(actor)) => @give(:crown, actor)
    (:cook, :actor(actor)) => @banish(actor, :pot)
    (:seal, :actor(actor)) => @banish(actor, :cage)
    (:hound, :actor(actor)) => @banish(actor, :wings)
    (:free, :actor(actor)) => @release(actor)
    (:fool, :actor(actor)) => @trade(leader, actor)
    (:duck | :ring, _) => panic("{verb.name} takes no target")
  }
}

fn Stage.give(self, prop: Prop, actor: Actor) -> Effect {
  if @is_offstage(:prop(prop)) { fail Obstacle.offstage(:prop(prop)) }
  if @holder_of(prop) == some(actor) { fail Obstacle.already_has(actor, prop) }
  :gave(prop, actor)
}

fn Stage.banish(self, actor: Actor, place: Place) -> Effect {
  if @place_of(actor) != :boards { fail Obstacle.already_in(actor, @place_of(actor)) }
  :sent(actor, place)
}

fn Stage.release(self, actor: Actor) -> Effect {
  if @place_of(actor) == :boards { fail Obstacle.already_in(actor, :boards) }
  :sent(actor, :boards)
}

fn Stage.trade(self, one: Actor, other: Actor) -> Effect {
  has_props = Prop.all.any(prop => @holder_of(prop) == some(one) or @holder_of(prop) == some(other))
  if @place_of(one) == @place_of(other) and not has_props { fail Obstacle.nothing_to_trade }
  :traded(one, other)
}

// A guardian steps in before the target has to duck. To crown someone takes the crown too, and to
// fool someone takes the props that either of the two has.
fn Stage.foil(self, deed: Deed, target: Thing) -> Effect? {
  if @block(deed, target) is some(block) { return block }
  if deed.verb == :crown and @block(deed, :prop(:crown)) is some(block) { return block }
  if deed.verb == :fool and @block_trade(deed, :crown) is some(block) { return block }
  if deed.verb == :fool and @block_trade(deed, :rings) is some(block) { return block }
  if target is :actor(actor) and @is_ducking(actor) { return :missed(actor) }
  none
}

fn Stage.block_trade(self, deed: Deed, prop: Prop) -> Effect? {
  holder = Thing.actor(try @holder_of(prop))
  if deed.doers[0] == holder or deed.target == some(holder) {
    @block(deed, :prop(prop))
  } else {
    none
  }
}

fn Stage.block(self, deed: Deed, ward: Thing) -> Effect? {
  guardian = try @guardian_of(ward)
  if deed.doers.has(:actor(guardian)) { none } else { :blocked(guardian, ward) }
}

fn Stage.apply(edit self, effect: Effect) {
  claim if effect is :ducked(actors) {
    every actor: Actor {
      @is_ducking(actor) == ((old self).is_ducking(actor) or actors.has(actor))
    }
  }

  claim if effect is :rang(returning) {
    every actor: Actor {
      @place_of(actor) == if returning.has(actor) { :boards } else { (old self).place_of(actor) }
    }
  }

  match effect {
    :ducked(actors) => for actor in actors { @ducking.add(actor) }
    :rang(returning) => for actor in returning { @places[actor] = :boards }
    :guarded(guardian, ward) => @guardians[ward] = guardian
    :gave(prop, actor) => @holders[prop] = actor
    :sent(actor, place) => @places[actor] = place
    :traded(one, other) => {
      (@places[one], @places[other]) = (@place_of(other), @place_of(one))
      @trade_prop(:crown, one, other)
      @trade_prop(:rings, one, other)
    }
    :blocked(_, _) => {}
    :missed(actor) => @ducking.swap_remove(actor)
  }
}

fn Stage.trade_prop(edit self, prop: Prop, one: Actor, other: Actor) {
  holder = @holder_of(prop) else return
  if holder == one { @holders[prop] = other }
  if holder == other { @holders[prop] = one }
}
