.theater { display: block; width: 100%; overflow: hidden; }

/* Each cutout keeps a rim of the white card that it was cut from. */
.paper {
  filter: drop-shadow(2px 0 #fffaf0) drop-shadow(-2px 0 #fffaf0) drop-shadow(0 -2px #fffaf0)
    drop-shadow(0 3px 2px #2e1f1c55);
}

.glide { transition: transform 0.65s cubic-bezier(0.45, 0, 0.25, 1); }
.turn { transition: transform 0.3s; }
.acting { animation: jiggle 0.36s 3 ease-in-out; }
.thread { stroke: var(--ink); stroke-width: 1.2; }

.shield { animation: pop 0.35s ease-out; }
.shield path { fill: #f3e2b8; stroke: #35619f; stroke-width: 4; stroke-linejoin: round; }

@keyframes jiggle {
  25% { transform: translateY(-9px) rotate(4deg); }
  75% { transform: translateY(-9px) rotate(-4deg); }
}

@keyframes pop { from { transform: scale(0); } 70% { transform: scale(1.25); } }
