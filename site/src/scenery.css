.cloth-morning { --heavens: #bfe3e6; --sun: #fff0a6; --far: #b3d6ae; --near: #93c08a; --stone: #efe6d2; --roof: #dd8d7c; --window: #8ea3ad; }
.cloth-courtyard { --heavens: #fbd9a8; --sun: #fff6d4; --far: #e9bd98; --near: #b99a80; --stone: #dcc3a2; --roof: #d0705f; }
.cloth-forest { --heavens: #e3edc2; --sun: #fffbe0; --far: #bcd6a6; --near: #a1c48d; --stone: #7fb08b; --roof: #9a8064; }
.cloth-seaside { --heavens: #fcd5c4; --sun: #fff3d6; --far: #e6bcc0; --near: #74b3c6; --stone: #a0cfd8; --roof: #b9705e; }
.cloth-midnight { --heavens: #39427c; --sun: #fdf1bf; --far: #4b5592; --near: #5f69a3; --stone: #858cbd; --roof: #655a9b; --window: #ffdf7e; }

.heavens { fill: var(--heavens); }
.sun { fill: var(--sun); }
.halo { fill: var(--sun); opacity: 0.25; }
.cloud { fill: #fffaf0; opacity: 0.9; }
.far { fill: var(--far); }
.near { fill: var(--near); }
.stone { fill: var(--stone); }
.roof { fill: var(--roof); }
.window { fill: var(--window); }
.planks { fill: #cf9d62; }
.seam { stroke: #a97842; stroke-width: 1.5; }
.skirting { fill: #8c5e34; }

.outlined { stroke: var(--ink); stroke-width: 2; stroke-linejoin: round; stroke-linecap: round; }
.gilt { fill: #e6b140; }
.ivory { fill: #fbf0d5; }
.iron { fill: #4a4550; }
.lacquer { fill: #1f5a5c; }
.velvet { fill: #b02a30; }
.fold { fill: none; stroke: #861c26; stroke-width: 6; }
.flute { stroke: #d6c399; }
.braid { fill: none; stroke: #e6b140; stroke-width: 5; stroke-dasharray: 0 10; stroke-linecap: round; }

/* The cage, the pot and the wings make room a little sooner than a cutout arrives. */
.stretching, .stretching * { transition: all 0.4s ease-out; }
.gloom { fill: #3a2b33; }
.brickwork { stroke: #4a3841; stroke-width: 2; }
.label { font: italic 700 20px var(--font-heading); fill: var(--ink); text-anchor: middle; }
.shade { fill: var(--ink); opacity: 0.16; }
.bar { fill: none; stroke: #b07d22; stroke-width: 3.5; }
.soup { fill: #e8a04a; }
.gleam { fill: none; stroke: #8a8592; stroke-width: 4; }
.flame { fill: #f58a2c; transform-origin: 0 78px; animation: flicker 0.7s infinite alternate; }
.steam { fill: none; stroke: #fff; stroke-width: 6; stroke-linecap: round; opacity: 0.5; animation: steam 3s infinite linear; }
.swell { animation: swell 3s infinite alternate ease-in-out; }
.near.swell { animation-direction: alternate-reverse; }
.ringing { animation: swing 0.4s 3 ease-in-out; }
.traveler { transform: translateX(-470px); animation: draw-back 1.4s ease-in-out; }
.spectator { fill: #170d12; }
.cheering { animation: cheer 0.3s 12 alternate ease-out; }

@keyframes flicker { to { transform: scale(0.92, 1.14) skewX(5deg); } }
@keyframes steam { from { opacity: 0; } 40% { opacity: 0.6; } to { opacity: 0; transform: translateY(-40px); } }
@keyframes swell { to { transform: translateX(24px); } }
@keyframes swing { 25% { transform: rotate(14deg); } 75% { transform: rotate(-14deg); } }
@keyframes draw-back { 0%, 15% { transform: none; } }
@keyframes cheer { to { transform: translateY(-15px); } }
