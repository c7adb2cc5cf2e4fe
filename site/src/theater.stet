// Draws a scene in the toy theater.
import ./blocking { Pose, Scene }
import ./cutouts { Spot }
import ./flourishes
import ./narration
import ./performance { Verdict }
import ./scenery
import ./season { Backdrop, Play }
import ./stage { Effect }
import ./words { Actor, Prop, Thing }

// `effect` is one that has just landed.
pub view Theater(play: Play, scene: Scene, effect: Effect?, verdict: Verdict?) {
  <svg
    class="theater"
    viewBox="0 0 1000 480"
    role="img"
    aria-label="The stage. {narration.of_facts(stage.facts_of(scene.stage))}"
  >
    <Tableau
      backdrop={play.backdrop}
      props={play.props()}
      scene={scene}
      is_ringing={effect is some(:rang(_))}
    />
    if verdict is some(:stopped(_)) { <flourishes.Placard/> }
    <scenery.Curtains/>
    <scenery.Proscenium title={play.title}/>
    if effect is some(landed) { <flourishes.Noise scene={scene} effect={landed}/> }
    if verdict is some(:triumph) { <flourishes.Roses/> }
    if verdict is some(:wrong_ending) { <flourishes.Tomatoes/> }
    <scenery.Audience is_cheering={verdict is some(:triumph)}/>
  </svg>
}

// All that's behind the curtains.
pub view Tableau(backdrop: Backdrop, props: [Prop], scene: Scene, is_ringing: Bool = false) {
  <scenery.Backcloth backdrop={backdrop}/>
  if props.has(:rings) { <scenery.Bell is_ringing={is_ringing}/> }
  <scenery.Backstage wings={scene.wings()}/>
  <scenery.CageBack cage={scene.cage()}/>
  <scenery.PotBack pot={scene.pot()}/>
  for actor in scene.cast key actor { <StagedActor actor={actor} scene={scene}/> }
  <scenery.CageFront scene={scene}/>
  <scenery.PotFront pot={scene.pot()}/>
  for prop in props key prop { <StagedProp prop={prop} scene={scene}/> }
}

view StagedActor(actor: Actor, scene: Scene) {
  // A shield hangs at the waist, and never as high as a chin.
  shield_y = max(cutouts.top_of(actor).y * 0.3 - 30.0, -64.0)

  <g class="actor-{actor.name} in-{scene.stage.place_of(actor).name}">
    <Puppet scene={scene} pose={scene.pose_of(actor)} actor={actor}>
      <g class="paper"><cutouts.Cutout actor={actor}/></g>
      <g transform="translate(-26 {shield_y})">
        <Shield scene={scene} ward={:actor(actor)}/>
      </g>
    </Puppet>
  </g>
}

// A prop takes the pose of whoever has it, so the two move as one.
view StagedProp(prop: Prop, scene: Scene) {
  holder = scene.stage.holder_of(prop)
  grip = grip_of(prop, holder)
  hook = blocking.hook_of(prop)

  if holder is none { <path class="thread" d="M{hook.x} 60 V{hook.y - 30.0}"/> }
  <g class="prop-{prop.name}">
    <Puppet scene={scene} pose={scene.pose_of_thing(:prop(prop))} actor={holder}>
      <g class="glide" style.transform="translate({grip.x}px, {grip.y}px)">
        <g class="paper"><cutouts.PropCutout prop={prop}/></g>
        <g transform="translate(-34 -16) scale(0.8)"><Shield scene={scene} ward={:prop(prop)}/></g>
      </g>
    </Puppet>
  </g>
}

fn grip_of(prop: Prop, holder: Actor?) -> Spot {
  top = cutouts.top_of(holder else return Spot { x: 0.0, y: 0.0 })
  if prop == :crown { top } else { Spot { x: 24.0, y: top.y * 0.3 } }
}

// Moves its children as if by a rod. `actor` is whom they crouch and jiggle with.
view Puppet(scene: Scene, pose: Pose, actor: Actor?, children: view()) {
  is_ducking = actor is some(ducker) and scene.stage.is_ducking(ducker)
  width = pose.scale * (if pose.faces_left { -1.0 } else { 1.0 })
  height = pose.scale * (actor.map(it => scene.stature_of(it)) else 1.0)

  <g class="glide" style.transform="translate({pose.x}px, {pose.y}px) rotate({pose.tilt}deg)">
    <g class="turn" class.ducking={is_ducking} style.transform="scale({width}, {height})">
      <g class.acting={actor is some(doer) and scene.is_doer(doer)}>children()</g>
    </g>
  </g>
}

// Whatever is guarded bears a shield with its guardian's face on it.
view Shield(scene: Scene, ward: Thing) {
  guardian = scene.stage.guardian_of(ward) else return

  <g class="shield" data-guardian={guardian.name} data-ward={ward.word().name}>
    <path d="M0 -24 Q10 -19 20 -20 V2 Q18 18 0 26 Q-18 18 -20 2 V-20 Q-10 -19 0 -24 Z"/>
    <svg x="-15" y="-16" width="30" height="30"><cutouts.Portrait thing={:actor(guardian)}/></svg>
  </g>
}
