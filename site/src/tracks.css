.stretch {
  height: calc(3 * var(--track-height));
  background: linear-gradient(transparent calc(50% - 1px), #e4d5b2 0 calc(50% + 1px), transparent 0) 0 0 / 100% var(--track-height);
}

.rail {
  display: grid;
  place-items: center;
  grid-template-rows: 100%;
  height: var(--track-height);
  background: linear-gradient(var(--ink), var(--ink)) center / 100% 4px no-repeat;
  transition: translate 0.25s;
}

/* A word that has come off the rails lies just under the last track. */
[data-track="derailed"] .rail { margin-top: calc(-0.8 * var(--track-height)); background: none; }

.station {
  position: relative;
  display: grid;
  place-items: center;
  align-self: center;
  width: var(--station-size);
  height: var(--station-size);
  border: 2px solid var(--track-color);
  border-radius: 50%;
  background: var(--track-color);
  color: #fff;
  font-size: 1.1rem;
  font-weight: 700;
}

[data-track="actions"] .station { border-radius: 9px; }
[data-track="derailed"] .station { border-style: dashed; background: var(--paper); color: var(--track-color); scale: 0.7; }
.station.blamed { --track-color: var(--alarm); box-shadow: 0 0 0 4px #c5221f44; }

.points { display: block; width: 100%; }
.points path { fill: none; stroke: var(--ink); stroke-width: 4; vector-effect: non-scaling-stroke; }

.labels { display: grid; align-self: end; grid-auto-rows: var(--track-height); align-items: center; }

.labels span {
  color: var(--track-color);
  font-size: 0.72rem;
  font-weight: 700;
  letter-spacing: 0.06em;
  text-align: end;
  text-transform: uppercase;
}

@media (width < 1240px) {
  .labels { display: flex; justify-content: center; gap: 0.5rem; }
  .labels span + span::before { content: "↘ "; color: var(--ink); }
}
