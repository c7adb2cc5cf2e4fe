// What appears on the stage for a moment: noises, and whatever the audience throws.
import ./blocking { Scene }
import ./stage { Effect }
import ./words { Thing }

// A noise, and the thing that it comes from. The bell's comes from no thing.
fn noise_of(effect: Effect) -> (Text, Thing?) {
  match effect {
    :ducked(actors) => ("Duck!", actors.first().map(actor => Thing.actor(actor)))
    :rang(_) => ("Ding!", none)
    :guarded(_, ward) => ("Guarded!", ward)
    :gave(:crown, actor) => ("Ta-da!", Thing.actor(actor))
    :gave(:rings, actor) => ("Mine!", Thing.actor(actor))
    :sent(actor, :boards) => ("Free!", Thing.actor(actor))
    :sent(actor, :cage) => ("Clang!", Thing.actor(actor))
    :sent(actor, :pot) => ("Splash!", Thing.actor(actor))
    :sent(actor, :wings) => ("Shoo!", Thing.actor(actor))
    :traded(actor, _) => ("Swap!", Thing.actor(actor))
    :blocked(guardian, _) => ("Halt!", Thing.actor(guardian))
    :missed(actor) => ("Missed!", Thing.actor(actor))
  }
}

pub view Noise(scene: Scene, effect: Effect) {
  (text, source) = noise_of(effect)
  right = if scene.is_anyone_leaning_in() { 700.0 } else { 790.0 }
  x = if source is some(thing) { scene.pose_of_thing(thing).x.clamp(150.0, right) } else { 355.0 }

  <g transform="translate({x} 138) rotate(-6)">
    <g class="noise">
      <path d="M-78 0 l16 -11 l-9 -19 l27 4 l6 -18 l23 12 l16 -15 l15 15 l24 -11 l5 18 l27 -3 l-9 18 l16 11 l-17 10 l9 19 l-27 -4 l-7 18 l-22 -13 l-16 15 l-15 -15 l-24 12 l-5 -18 l-27 3 l10 -18 Z"/>
      <text y="9">{text}</text>
    </g>
  </g>
}

pub view Placard() {
  <g class="placard">
    <path d="M400 0 V100 M600 0 V100"/>
    <rect x="350" y="100" width="300" height="76" rx="6"/>
    <text x="500" y="148">"The play stops"</text>
  </g>
}

pub view Roses() {
  for at in 0..14 {
    <Thrown x={110 + at * 60} y={398 + at * 5 % 3 * 5} order={at * 5 % 14}>
      <g transform="rotate({at * 67 % 50 - 25 + at % 2 * 180})">
        <path class="stem" d="M0 0 H34 M17 0 q3 -10 12 -9 q-2 8 -12 9"/>
        <circle class="rose" r="9"/>
        <path class="rose" d="M-4 1 a4 4 0 1 1 5 3"/>
      </g>
    </Thrown>
  }
}

pub view Tomatoes() {
  for at in 0..5 {
    <Thrown x={200 + at * 130} y={125 + at * 37 % 60} order={at * 3 % 5 * 2}>
      <path
        class="tomato"
        d="M-15 -4 q-12 -12 4 -9 q2 -15 11 -3 q14 -11 12 4 q16 3 4 11 q8 13 -7 9 q0 26 -7 4 q-14 12 -11 -3 q-17 -3 -6 -13 Z"
      />
      <path class="stem" d="M0 -3 l-6 -3 m6 3 l5 -5 m-5 5 l4 5 m-4 -5 l-4 5"/>
    </Thrown>
  }
}

view Thrown(x: Int, y: Int, order: Int, children: view()) {
  <g transform="translate({x} {y})">
    <g class="thrown" style.animation-delay="{order * 70}ms">children()</g>
  </g>
}
