.desk {
  --track-height: 30px;
  --station-size: 38px;
  container-type: inline-size;
  display: grid;
  grid-column: 1 / -1;
  grid-template-columns: auto 1fr;
  gap: 0.8rem 0.6rem;
}

/* The type is as large as lets the whole script fit on one line, with room for a wider font.
   Past 13 words, the least sizes of the type and the gaps give way a little. */
.script {
  display: flex;
  flex-wrap: wrap;
  row-gap: 1.1rem;
  font: 700 clamp(min(14px, 182px / var(--words)), 100cqw / var(--words) / 6.8, 30px) var(--font-heading);
}

.cell { display: grid; flex: auto; grid-template-columns: 1fr max(min(25px, 325px / var(--words)), 1.5em); max-width: 8.5em; align-items: center; }

/* A cell has a row for its pin, one for its word and gap, and one for its tracks. */
.cell { grid-template-rows: 18px 42px auto; }
.word, .gap, .last-period { grid-row: 2; }
.cell > :global(.stretch) { grid-row: 3; margin-top: 9px; }
.cell.current { background: #f7dd90; box-shadow: 0 -6px #f7dd90, 0 6px #f7dd90; }
.word { padding-inline: 0.18em; color: var(--track-color); cursor: help; letter-spacing: 0.02em; text-align: center; }
.word.blamed { text-decoration: underline wavy var(--alarm); text-underline-offset: 0.25em; }

.gap, .last-period, .sample, .carried {
  display: block;
  height: 42px;
  padding: 0;
  border-radius: 8px;
  color: var(--ink);
  font: 700 40px/26px var(--font-heading);
  text-align: center;
}

.last-period { line-height: 32px; text-align: start; }
.gap, .sample { border: 2px dashed #ad9763; background: #fffdf6; }
.gap { width: 100%; padding-bottom: 12px; cursor: pointer; user-select: none; transition: scale 0.12s; }
.gap:hover { border-color: var(--ink); scale: 1.1; }
.filled { border: 2px solid var(--ink); background: var(--gold); box-shadow: 0 2px var(--ink); }
.gap.filled { cursor: grab; touch-action: none; }
.gap.pinned { border: 2px solid var(--ink); background: #e6d9bd; box-shadow: none; cursor: not-allowed; scale: none; touch-action: auto; }
.gap.pinned.filled { background: #7d1c22; color: var(--paper); }

/* A pin reaches up into the space above its line. It leans until it's put in. */
.pin { grid-area: 1 / 2; display: grid; place-items: center; align-self: end; width: 100%; height: 24px; min-height: 0; margin-bottom: 2px; padding: 0; border-radius: 6px; color: #8d7848; font-size: 14px; cursor: pointer; }
.pin:hover { color: var(--ink); }
.pin :global(svg) { rotate: 40deg; pointer-events: none; transition: rotate 0.12s, translate 0.12s; }
.pin[aria-pressed="true"] { color: #7d1c22; font-size: 18px; }
.pin[aria-pressed="true"] :global(svg) { fill: currentColor; rotate: 0deg; translate: 0 5px; }

.hinted { outline: 3px solid var(--alarm); outline-offset: 2px; animation: nudge 0.45s 6 alternate; }
.lifted { opacity: 0.35; }
.aimed-at { outline: 3px solid var(--ink); outline-offset: 2px; }
.carried { position: fixed; z-index: 5; width: 34px; translate: -50% -60%; rotate: -8deg; pointer-events: none; }

footer { grid-column: 1 / -1; display: flex; flex-wrap: wrap; align-items: center; gap: 0.5rem; }
.legend { display: flex; flex: auto; flex-wrap: wrap; gap: 0.4rem 1.4rem; margin: 0; padding: 0; font-size: 0.86rem; }
.legend li { display: flex; align-items: center; gap: 0.45rem; margin: 0; }
.sample { width: 18px; height: 23px; border-radius: 5px; box-shadow: none; font-size: 22px; line-height: 8px; }

footer button { border: 1px solid #c9b283; background: #fffdf6; }

@keyframes nudge { to { translate: 0 -7px; } }

@media (width < 1240px) {
  .desk { grid-template-columns: 1fr; row-gap: 0.6rem; }
}

@media (width < 960px) {
  .desk { --track-height: 18px; --station-size: 30px; padding-inline: 0.5rem; }
  .script { row-gap: 0.8rem; font-size: 14px; }
  .cell { grid-template-columns: 1fr 30px; }
}
