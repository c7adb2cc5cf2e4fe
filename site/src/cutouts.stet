// The paper actors and props. Each actor stands on the origin and faces right.
import ./words { Actor, Prop, Thing }

pub data Spot { x: F64, y: F64 }

// Where a crown sits. In a pair, the one in front wears it.
pub table top_of(actor: Actor) -> Spot {
  :king   => Spot { x: 0.0, y: -127.0 }
  :queen  => Spot { x: 0.0, y: -132.0 }
  :cook   => Spot { x: 0.0, y: -158.0 }
  :duck   => Spot { x: 15.0, y: -88.0 }
  :seal   => Spot { x: 12.0, y: -99.0 }
  :guards => Spot { x: 16.0, y: -154.0 }
  :fools  => Spot { x: 16.0, y: -120.0 }
  :hounds => Spot { x: 24.0, y: -86.0 }
  :bears  => Spot { x: 16.0, y: -122.0 }
}

// All of a face is at least this far above the feet.
pub table chin_height(actor: Actor) -> F64 {
  :king            => 88.0
  :queen           => 94.0
  :cook or :guards => 86.0
  :duck or :hounds => 56.0
  :seal            => 70.0
  :fools or :bears => 80.0
}

// The part of a drawing that's shown in its portrait.
table portrait_box(thing: Thing) -> Str {
  :actor(:king)   => "-33 -140 66 66"
  :actor(:queen)  => "-35 -146 70 70"
  :actor(:cook)   => "-42 -166 84 84"
  :actor(:duck)   => "-16 -102 66 66"
  :actor(:seal)   => "-18 -112 66 66"
  :actor(:guards) => "-42 -152 84 84"
  :actor(:fools)  => "-46 -146 92 92"
  :actor(:hounds) => "-32 -108 88 88"
  :actor(:bears)  => "-44 -142 88 88"
  :prop(:crown)   => "-32 -48 64 64"
  :prop(:rings)   => "-30 -46 60 60"
}

pub view Portrait(thing: Thing) {
  <svg
    class="portrait"
    data-thing={thing.word().name}
    viewBox={portrait_box(thing)}
    aria-hidden="true"
  >
    match thing {
      :actor(actor) => <Cutout actor={actor}/>
      :prop(prop) => <PropCutout prop={prop}/>
    }
  </svg>
}

pub view Cutout(actor: Actor) {
  <g class="ink">
    if actor.is_plural {
      <g transform="translate(-17 -5) scale(0.95)"><Figure actor={actor}/></g>
      <g transform="translate(16 0)"><Figure actor={actor}/></g>
    } else {
      <Figure actor={actor}/>
    }
  </g>
}

pub view PropCutout(prop: Prop) {
  <g class="ink">
    match prop {
      :crown => {
        <path class="gold" d="M-18 0 L-24 -28 L-11 -16 L0 -33 L11 -16 L24 -28 L18 0 Z"/>
        <path class="red" d="M0 -15 l4 5 l-4 5 l-4 -5 Z"/>
        <circle class="white" cx="-24" cy="-29" r="3.5"/>
        <circle class="white" cy="-34" r="3.5"/>
        <circle class="white" cx="24" cy="-29" r="3.5"/>
      }
      :rings => {
        <path
          class="gold"
          fill-rule="evenodd"
          d="M-9 -26 a13 13 0 1 0 .1 0 Z m0 6 a7 7 0 1 0 .1 0 Z"
        />
        <path
          class="gold"
          fill-rule="evenodd"
          d="M9 -26 a13 13 0 1 0 .1 0 Z m0 6 a7 7 0 1 0 .1 0 Z"
        />
        <path class="red" d="M-9 -24 l-7 -7 l3 -5 h8 l3 5 Z"/>
        <path class="sky" d="M9 -24 l-7 -7 l3 -5 h8 l3 5 Z"/>
      }
    }
  </g>
}

view Figure(actor: Actor) {
  match actor {
    :king => <King/>
    :queen => <Queen/>
    :cook => <Cook/>
    :duck => <Duck/>
    :seal => <Seal/>
    :guards => <Guard/>
    :fools => <Fool/>
    :hounds => <Hound/>
    :bears => <Bear/>
  }
}

view Face(y: F64, radius: F64) {
  <g transform="translate(0 {y})">
    <circle class="skin" r={radius}/>
    <path class="blush" d="M-8 5 h.1 M12 5 h.1"/>
    <path class="eyes" d="M-4 -3 v1 M9 -3 v1"/>
    <path class="line" d="M-1 8 q4 4 8 0"/>
  </g>
}

view King() {
  <path class="black" d="M-18 0 v-9 h15 v9 Z M4 0 v-9 h13 q8 3 7 9 Z"/>
  <path class="red" d="M-20 -94 Q-40 -60 -37 -8 H37 Q40 -60 20 -94 Z"/>
  <path class="white" d="M-6 -90 L-8 -18 H-37 v10 H37 v-10 H10 L8 -90 Z"/>
  <path
    class="line"
    d="M1 -58 v4 M1 -42 v4 M1 -26 v4 M-26 -15 v4 M-12 -15 v4 M14 -15 v4 M28 -15 v4"
  />
  <path class="white" d="M-22 -96 Q-36 -76 -26 -72 Q0 -62 26 -72 Q36 -76 22 -96 Z"/>
  <circle class="skin" cx="30" cy="-52" r="6"/>
  <path class="silver" d="M-18 -122 q-11 8 -6 20 h48 q5 -12 -6 -20 Z"/>
  <Face y={-111.0} radius={20.0}/>
  <path
    class="silver"
    d="M-19 -106 Q-18 -80 2 -70 Q21 -80 20 -106 Q12 -99 3 -105 Q-8 -98 -19 -106 Z"
  />
  <path class="line" d="M-2 -96 q5 3 9 0"/>
}

view Queen() {
  <path class="white" d="M-10 -90 L-30 -112 Q0 -124 30 -112 L10 -90 Z"/>
  <path class="purple" d="M-11 -68 Q-42 -56 -39 0 H39 Q42 -56 11 -68 Z"/>
  <path class="pink" d="M0 -66 L-16 0 H18 Z"/>
  <path class="line" d="M-10 -22 q11 7 22 0 M-6 -40 q7 5 14 0"/>
  <path class="purple" d="M-18 -95 H18 L11 -68 L0 -60 L-11 -68 Z"/>
  <path
    class="skin"
    d="M-24 -84 q2 16 20 16 v-6 q-11 0 -12 -12 Z M24 -84 q-2 16 -20 16 v-6 q11 0 12 -12 Z"
  />
  <circle class="pink" cx="-20" cy="-88" r="8"/>
  <circle class="pink" cx="20" cy="-88" r="8"/>
  <circle class="ginger" cx="-18" cy="-122" r="10"/>
  <circle class="ginger" cx="18" cy="-122" r="10"/>
  <Face y={-113.0} radius={18.0}/>
  <path
    class="ginger"
    d="M-19 -114 Q-20 -137 0 -136 Q20 -137 19 -114 Q8 -119 2 -127 Q-6 -118 -19 -114 Z"
  />
}

view Cook() {
  <path class="blue" d="M-19 -30 V-7 H-4 V-30 Z M4 -30 V-7 H19 V-30 Z"/>
  <path class="black" d="M-21 0 v-8 h18 v8 Z M3 0 v-8 h16 q8 2 7 8 Z"/>
  <path class="white" d="M-16 -90 Q-42 -62 -30 -24 H30 Q42 -62 16 -90 Z"/>
  <path class="sky" d="M-27 -56 H27 L24 -18 H-24 Z"/>
  <path class="studs" d="M-5 -74 h.1 M8 -74 h.1 M-5 -64 h.1 M8 -64 h.1"/>
  <path class="tan" d="M32 -46 L35 -88 q-7 -16 3 -19 q10 3 2 19 L37 -46 Z"/>
  <circle class="skin" cx="34" cy="-60" r="6"/>
  <path class="red" d="M-16 -91 H16 L2 -77 Z"/>
  <Face y={-106.0} radius={19.0}/>
  <path class="black" d="M3 -102 q-8 -3 -14 1 q7 6 14 0 q8 6 14 -1 q-6 -3 -14 0 Z"/>
  <path
    class="white"
    d="M-17 -118 V-136 Q-32 -142 -24 -153 Q-18 -160 -10 -155 Q0 -168 10 -155 Q18 -160 24 -153 Q32 -142 17 -136 V-118 Z"
  />
  <path class="line" d="M-17 -127 H17"/>
}

view Duck() {
  <path class="orange" d="M-12 -20 V-5 L-16 0 H2 L-8 -6 V-20 Z M4 -20 V-5 L1 0 H20 L8 -6 V-20 Z"/>
  <path class="yellow" d="M4 -62 Q-12 -52 -38 -60 Q-40 -16 -2 -15 Q34 -15 30 -44 Q28 -54 24 -62 Z"/>
  <path class="gold" d="M-22 -44 Q-4 -50 10 -42 Q8 -26 -6 -27 Q-18 -29 -22 -44 Z"/>
  <circle class="yellow" cx="15" cy="-74" r="17"/>
  <path class="orange" d="M28 -77 Q36 -73 47 -75 Q47 -64 27 -65 Z"/>
  <path class="eyes" d="M20 -79 v1"/>
  <path class="blush" d="M14 -69 h.1"/>
}

view Seal() {
  <path class="slate" d="M-24 -12 L-42 -30 L-39 -14 L-46 -4 L-24 -2 Z"/>
  <path
    class="slate"
    d="M-4 -84 Q-4 -102 13 -101 Q26 -101 29 -92 Q41 -91 40 -83 Q38 -74 27 -72 Q42 -30 22 0 H-18 Q-38 -4 -30 -16 Q-2 -28 -4 -84 Z"
  />
  <path class="silver" d="M22 -60 Q36 -28 20 -2 Q8 -26 22 -60 Z"/>
  <path class="slate" d="M2 -36 Q0 -8 -8 0 H14 Q17 -18 13 -32"/>
  <path class="red" d="M-7 -70 l-4 10 l10 -1 l4 8 l8 -6 l8 6 l4 -8 l10 0 l-6 -11 Q12 -64 -7 -70 Z"/>
  <path class="eyes" d="M18 -90 v1 M39 -87 h.1"/>
  <path class="line" d="M28 -82 l-11 1 M29 -79 l-9 5"/>
}

view Guard() {
  <path class="tan" d="M22 0 V-140 h4 V0 Z"/>
  <path class="silver" d="M24 -164 l6 20 l-6 6 l-6 -6 Z"/>
  <path class="white" d="M-13 -46 H13 V-18 H-13 Z"/>
  <path class="black" d="M-13 -22 H-1 V0 H-13 Z M1 -22 H13 V-7 q6 2 6 7 H1 Z"/>
  <path class="blue" d="M-17 -90 H17 L19 -40 H-19 Z"/>
  <path class="white" d="M-17 -88 l5 -2 L18 -56 l-4 4 Z M-18 -55 H18 v7 H-18 Z"/>
  <path class="gold" d="M-22 -91 h11 v7 h-11 Z M11 -91 h11 v7 h-11 Z"/>
  <circle class="skin" cx="23" cy="-64" r="5"/>
  <Face y={-104.0} radius={16.0}/>
  <path class="black" d="M-17 -113 Q-22 -158 0 -158 Q22 -158 17 -113 Z"/>
  <circle class="red" cx="3" cy="-134" r="6"/>
}

view Fool() {
  <path class="orange" d="M-11 -40 H-1 V0 H-20 q-6 -4 -4 -12 q4 7 13 4 Z"/>
  <path class="green" d="M1 -40 H11 V-8 q9 3 13 -4 q2 8 -4 12 H1 Z"/>
  <path class="green" d="M0 -82 H-14 L-22 -32 L-11 -39 L0 -30 Z"/>
  <path class="orange" d="M0 -82 H14 L22 -32 L11 -39 L0 -30 Z"/>
  <path class="white" d="M-14 -84 L-22 -68 L-9 -72 L0 -61 L9 -72 L22 -68 L14 -84 Z"/>
  <Face y={-97.0} radius={16.0}/>
  <path class="orange" d="M0 -107 H-16 Q-18 -118 -27 -112 Q-22 -138 0 -120 Z"/>
  <path class="green" d="M0 -107 H16 Q18 -118 27 -112 Q22 -138 0 -120 Z"/>
  <circle class="gold" cx="-27" cy="-109" r="4"/>
  <circle class="gold" cx="27" cy="-109" r="4"/>
}

view Hound() {
  <path class="tan" d="M-18 -8 Q-36 -14 -31 -40 Q-27 -22 -15 -19 Z"/>
  <path class="tan" d="M-3 -60 Q-26 -30 -21 0 H22 q1 -7 -6 -8 Q22 -36 16 -60 Z"/>
  <path class="white" d="M8 -52 H17 Q21 -34 16 -8 q7 1 6 8 H7 Q4 -30 8 -52 Z"/>
  <path class="line" d="M-14 -26 Q2 -24 -2 -6 q5 2 4 6"/>
  <path class="red" d="M-5 -59 H18 v7 H-8 Z"/>
  <path
    class="tan"
    d="M-6 -72 Q-6 -88 9 -88 Q19 -88 22 -78 L35 -75 Q37 -60 20 -58 Q-6 -54 -6 -72 Z"
  />
  <path class="brown" d="M3 -85 Q-14 -84 -12 -56 Q-4 -48 3 -58 Q7 -72 3 -85 Z"/>
  <path class="eyes" d="M14 -77 v1 M34 -73 h.1"/>
  <path class="line" d="M18 -66 q6 4 13 1"/>
}

view Bear() {
  <path class="brown" d="M-20 -26 V0 H-2 V-20 H2 V0 H23 q1 -8 -3 -10 V-26 Z"/>
  <ellipse class="brown" cy="-52" rx="27" ry="38"/>
  <ellipse class="tan" cx="3" cy="-44" rx="14" ry="21"/>
  <path class="line" d="M-16 -70 Q-22 -50 -13 -46"/>
  <circle class="brown" cx="-15" cy="-119" r="8"/>
  <circle class="brown" cx="15" cy="-119" r="8"/>
  <circle class="brown" cy="-102" r="21"/>
  <ellipse class="tan" cx="5" cy="-95" rx="11" ry="9"/>
  <path class="eyes" d="M-5 -108 v1 M11 -108 v1 M4 -99 h3"/>
  <path class="line" d="M1 -92 q4 3 9 0"/>
  <path class="green" d="M1 -80 l-11 -5 v12 Z M1 -80 l11 -5 v12 Z"/>
}
