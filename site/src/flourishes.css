path, rect, circle { stroke: var(--ink); stroke-width: 2; stroke-linejoin: round; stroke-linecap: round; }
text { font: italic 700 28px var(--font-heading); fill: var(--alarm); text-anchor: middle; }

.noise { animation: burst 0.3s 0.25s backwards ease-out; }
.noise path, .placard rect { fill: #fff8dc; }
.placard { animation: lower 0.6s ease-out; }

.thrown { animation: throw 0.8s backwards; }
.rose { fill: #ee5c7c; stroke-width: 1.5; }
.stem { fill: #3f9563; stroke: #26703f; stroke-width: 2.5; }
.tomato { fill: #dd3b26; stroke: #a52414; }

@keyframes burst { from { transform: scale(0); } 70% { transform: scale(1.15); } }
@keyframes lower { from { transform: translateY(-130px); } 70% { transform: translateY(10px); } }

@keyframes throw {
  from { transform: translate(30px, 380px) rotate(-300deg) scale(2); animation-timing-function: ease-out; }
  60% { transform: translate(10px, -90px) rotate(-100deg) scale(1.3); animation-timing-function: ease-in; }
}
