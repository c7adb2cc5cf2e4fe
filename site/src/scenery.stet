// The parts of the toy theater that aren't actors, from the back to the front.
import ./blocking { Bay, Scene, berth, floor_y, pot_rim_y }
import ./season { Backdrop }
import ./sign { Sign }

pub view Backcloth(backdrop: Backdrop) {
  <g class="backcloth cloth-{backdrop.name}">
    <rect class="heavens" x="40" y="40" width="920" height="320"/>
    <circle class="halo" cx="715" cy="140" r="58"/>
    <circle class="sun" cx="715" cy="140" r="34"/>
    if backdrop == :midnight { <Stars/> } else { <Clouds/> }
    <path class="far" d="M40 270 Q180 190 330 250 T620 240 T960 230 V360 H40 Z"/>
    match backdrop {
      :morning | :midnight => <Castle/>
      :courtyard => <Battlements/>
      :forest => <Trees/>
      :seaside => <Sea/>
    }
    <rect class="planks" x="40" y="345" width="920" height="70"/>
    for at in 0..15 {
      <path class="seam" d="M{115 + at * 55} 345 L{10 + at * 70} 415"/>
    }
    <rect class="skirting" x="40" y="341" width="920" height="7"/>
  </g>
}

view Clouds() {
  for at, x in [150, 560, 820] key at {
    <path
      class="cloud"
      transform="translate({x} {150 + at % 2 * 28})"
      d="M0 0 a16 16 0 0 1 14 -24 a24 24 0 0 1 45 -6 a18 18 0 0 1 26 14 a9 9 0 0 1 0 16 Z"
    />
  }
}

view Stars() {
  for at in 0..26 {
    <path
      class="sun"
      transform="translate({80 + at * 137 % 850} {100 + at * 53 % 120}) scale({0.5 + F64(at % 3) * 0.3})"
      d="M0 -7 Q1 -1 7 0 Q1 1 0 7 Q-1 1 -7 0 Q-1 -1 0 -7"
    />
  }
}

view Castle() {
  <path class="stone" d="M340 290 V222 h12 v8 h12 v-8 h12 v8 h12 v-8 h12 v8 h12 v-8 h12 V290 Z"/>
  for at, x in [322, 382, 442] key at {
    <g transform="translate({x} {200 - at % 2 * 26})">
      <path class="stone" d="M-17 0 H17 V110 H-17 Z"/>
      <path class="roof" d="M-23 0 L0 -40 L23 0 Z"/>
      <path class="window" d="M-5 32 v-12 a5 5 0 0 1 10 0 v12 Z"/>
    </g>
  }
  <path class="near" d="M40 310 Q220 255 420 280 T960 290 V360 H40 Z"/>
}

view Battlements() {
  <path class="stone" d="M40 360 V205 {"h34 v20 h24 v-20 ".repeat(16)} V360 Z"/>
  for at in 0..5 {
    <g transform="translate({152 + at * 174} 0)">
      <path class="near" d="M-36 345 V292 a36 36 0 0 1 72 0 V345 Z"/>
      <path class="roof" d="M73 232 h28 v46 l-14 -11 l-14 11 Z"/>
    </g>
  }
}

view Trees() {
  <path class="near" d="M40 320 Q260 280 500 310 T960 300 V360 H40 Z"/>
  for at in 0..9 {
    <g transform="translate({75 + at * 106} 335) scale({0.8 + F64(at * 7 % 5) * 0.1})">
      <path class="roof" d="M-6 0 V-40 H6 V0 Z"/>
      <path
        class="stone"
        d="M-44 -32 L-20 -72 H-33 L-13 -108 H-23 L0 -152 L23 -108 H13 L33 -72 H20 L44 -32 Z"
      />
    </g>
  }
}

view Sea() {
  <g transform="translate(300 252)">
    <path class="cloud" d="M2 -20 V-84 Q40 -52 40 -20 Z M-3 -20 V-70 L-32 -20 Z"/>
    <path class="roof" d="M-40 -16 H46 L32 10 H-28 Z"/>
  </g>
  <path class="stone swell" d="M-20 360 V250 {"q30 26 60 0 ".repeat(17)} V360 Z"/>
  <path class="near swell" d="M-10 360 V292 {"q30 26 60 0 ".repeat(17)} V360 Z"/>
}

pub view Bell(is_ringing: Bool) {
  <g transform="translate(250 60)">
    <g class="outlined" class.ringing={is_ringing}>
      <path d="M0 0 V62"/>
      <circle class="iron" cy="108" r="6"/>
      <path class="gilt" d="M-25 105 Q-15 96 -16 80 Q-15 62 0 62 Q15 62 16 80 Q15 96 25 105 Z"/>
    </g>
  </g>
}

// A dark corner that slides in from the side, when the wings are opened up.
pub view Backstage(wings: Bay) {
  left = if wings.berths == 0 { 1000.0 } else { wings.left }

  <svg y="50" width="960" height="362">
    <g class="stretching" style.transform="translateX({left}px)">
      <rect class="gloom" width="1000" height="362"/>
      <path class="brickwork" d="M0 150 {"h1000 m-1000 24 ".repeat(7)}"/>
      <path class="outlined velvet" d="M-12 0 H40 Q34 90 4 140 V362 H-12 Z"/>
      if wings.berths > 0 {
        <g style.transform="translate({wings.half_width()}px, 134px)">
          <rect class="outlined ivory" x="-46" y="-14" width="92" height="28" rx="4"/>
          <text class="label" y="7">"Wings"</text>
        </g>
      }
    </g>
  </svg>
}

// Where the bars stand, three to a berth.
fn bars_of(cage: Bay) -> List<F64> {
  List.filled_by(cage.berths * 3 + 1, at => cage.left + F64(at) * berth / 3.0)
}

fn whole_bar(cage: Bay, x: F64) -> Text { "M{x} 0 V-140 Q{x} -200 {cage.middle()} -200" }

pub view CageBack(cage: Bay) {
  <g class="stretching" transform="translate(0 {floor_y})">
    <path
      class="shade"
      d="{whole_bar(cage, cage.left)} Q{cage.right()} -200 {cage.right()} -140 V0 Z"
    />
    for at, x in bars_of(cage) key at { <path class="bar" d={whole_bar(cage, x)}/> }
    <circle class="bar" cx={cage.middle()} cy="-210" r="9"/>
  </g>
}

pub view CageFront(scene: Scene) {
  cage = scene.cage()

  <g class="stretching" transform="translate(0 {floor_y})">
    for at, x in bars_of(cage) key at {
      <path class="bar" d="M{x} 0 V{-(scene.bar_height(x) else 140.0)}"/>
    }
    <rect
      class="outlined gilt"
      x={cage.left - 6.0}
      y="-10"
      width={cage.half_width() * 2.0 + 12.0}
      height="14"
      rx="3"
    />
    <g class="lock" style.transform="translateX({cage.right()}px)">
      <rect class="outlined gilt" x="-20" y="-24" width="24" height="26" rx="4"/>
      <path class="outlined" d="M-8 -15 v8"/>
    </g>
  </g>
}

// A fire burns between each two of the pot's berths. These are measured from its middle.
fn fires_under(pot: Bay) -> List<F64> {
  List.filled_by(pot.berths - 1, at => F64(at + 1) * berth - pot.half_width())
}

pub view PotBack(pot: Bay) {
  <g class="stretching" style.transform="translate({pot.middle()}px, {pot_rim_y}px)">
    for at in 0..3 {
      <path
        class="steam"
        style.animation-delay="{-at}s"
        d="M{at * 44 - 44} -14 q-12 -14 0 -28 t0 -28"
      />
    }
    <ellipse class="outlined iron" cy="-3" rx={pot.half_width() + 2.0} ry="14"/>
    <ellipse class="soup" rx={pot.half_width() - 6.0} ry="10"/>
  </g>
}

pub view PotFront(pot: Bay) {
  half = pot.half_width()

  <g class="outlined stretching" style.transform="translate({pot.middle()}px, {pot_rim_y}px)">
    <path
      class="iron"
      d="M{26.0 - half} 50 l-8 24 h14 l12 -18 M{half - 26.0} 50 l8 24 h-14 l-12 -18"
    />
    <path
      class="iron"
      d="M{4.0 - half} 6 q-16 60 80 60 H{half - 84.0} q96 0 80 -60 Q0 16 {4.0 - half} 6 Z"
    />
    <path class="iron" d="M{-half - 3.0} -3 Q0 16 {half + 3.0} -3 v10 Q0 28 {-half - 3.0} 7 Z"/>
    <path class="gleam" d="M{18.0 - half} 26 q2 16 20 24"/>
    for at, x in fires_under(pot) key at {
      <g style.transform="translateX({x}px)">
        <path
          class="flame"
          d="M-36 78 Q-46 62 -32 52 Q-28 62 -20 62 Q-22 44 -2 34 Q0 52 12 58 Q18 54 20 46 Q46 62 34 78 Z"
        />
      </g>
    }
  </g>
}

pub view Curtains() {
  for side in ["", "translate(1000 0) scale(-1 1)"] {
    <g transform={side}>
      <g class="traveler">
        <rect class="velvet" x="40" y="50" width="461" height="362"/>
        for at in 0..12 { <path class="fold" d="M{62 + at * 38} 50 V412"/> }
      </g>
      <path class="outlined velvet" d="M40 50 H128 Q118 150 58 215 Q70 300 62 412 H40 Z"/>
      <path class="fold" d="M100 50 Q94 140 52 205 M72 50 Q70 130 48 190"/>
    </g>
  }
  for at in 0..10 {
    <g transform="translate({50 + at * 90} 56)">
      <path class="outlined velvet" d="M0 0 V12 Q45 52 90 12 V0 Z"/>
      <path class="braid" d="M2 9 Q45 44 88 9"/>
    </g>
  }
}

pub view Proscenium(title: Str) {
  <g class="outlined">
    for x in [0, 950] {
      <g transform="translate({x} 0)">
        <rect class="lacquer" y="56" width="50" height="360"/>
        <rect class="ivory" x="10" y="84" width="30" height="300"/>
        <path class="flute" d="M18 92 V376 M25 92 V376 M32 92 V376"/>
        <path class="gilt" d="M3 68 H47 L41 86 H9 Z M9 382 H41 L47 402 H3 Z"/>
      </g>
    }
    <path class="lacquer" d="M0 22 H290 Q320 2 370 2 H630 Q680 2 710 22 H1000 V62 H0 Z"/>
    <path class="braid" d="M22 42 H300 M700 42 H978"/>
    <rect class="gilt" x="318" y="12" width="364" height="52" rx="26"/>
    <rect class="ivory" x="325" y="18" width="350" height="40" rx="20"/>
    <rect class="lacquer" y="410" width="1000" height="70"/>
    <rect class="gilt" y="408" width="1000" height="9"/>
    for at in 0..9 {
      <path
        class="gilt"
        transform="translate({100 + at * 100} 412)"
        d="M-13 0 a13 13 0 0 1 26 0 Z"
      />
    }
  </g>
  <Sign title={title}/>
}

pub view Audience(is_cheering: Bool) {
  for at in 0..17 {
    <g transform="translate({28 + at * 59} {462 + at * 5 % 3 * 5})">
      <g class="spectator" class.cheering={is_cheering} style.animation-delay="{at * 7 % 5 * 70}ms">
        <circle r="16"/>
        <path d="M-29 44 Q-29 12 0 12 Q29 12 29 44 Z"/>
        match at % 4 {
          0 => <path d="M-21 -8 h8 v-22 h26 v22 h8 v4 h-42 Z"/>
          1 => <circle cy="-19" r="8"/>
          2 => <path d="M-25 -4 Q0 -32 25 -4 Z M6 -14 Q10 -38 26 -34 Q18 -26 12 -12 Z"/>
          else => {}
        }
      </g>
    </g>
  }
}
