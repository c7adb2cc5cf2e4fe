@import "stet/look";

@palette { color: #a82a2a; gray: warm }

:root {
  --ink: #2e1f1c;
  --faded-ink: #735f4c;
  --paper: #fbf3de;
  --gold: #f2c14e;
  --alarm: #b81d1a;
  --leaf: #26703f;
  --font-heading: "Iowan Old Style", "Palatino Linotype", Palatino, Georgia, "Liberation Serif", serif;
}

body { background: #1d1016 radial-gradient(ellipse 70% 60% at 40% 25%, #4a2230, #1d1016) no-repeat; min-height: 100dvh; }

[data-track="doers"] { --track-color: #27568f; }
[data-track="actions"] { --track-color: #8a3d8f; }
[data-track="targets"] { --track-color: #1f6b55; }
[data-track="derailed"] { --track-color: #735f4c; }

/* The theater is as large as leaves room for the script under it. */
.house {
  --theater-width: clamp(620px, (100dvh - 360px) / 0.48, 1100px);
  max-width: max(1240px, var(--theater-width) + 410px);
  margin-inline: auto;
  padding: 0 16px 8px;
  background: none;
}

main {
  display: grid;
  grid-template-columns: minmax(0, var(--theater-width)) minmax(320px, 1fr);
  gap: 12px 16px;
}

.masthead { display: flex; flex-wrap: wrap; align-items: center; gap: 0.2rem 1rem; padding: 8px 0; color: var(--paper); }
.masthead h1 { margin: 0; color: var(--gold); font-size: 1.75rem; font-style: italic; letter-spacing: 0; }
.masthead nav, .tools { display: flex; align-items: center; }
.masthead nav { flex: 1; }
.masthead button { color: inherit; }
.masthead button:hover { background: #ffffff22; }
.masthead :focus-visible, .surtitle :focus-visible { outline: 2px solid var(--paper); outline-offset: 2px; }

/* Every night and its star take the same room, so the arrows never move under the pointer. */
.night { font: 700 1.05rem var(--font-heading); font-variant-numeric: tabular-nums; text-align: center; white-space: nowrap; }
.night::after { content: "Night 00 of 00"; display: block; height: 0; visibility: hidden; }
.star, .no-star { display: flex; margin-left: 0.35rem; color: var(--gold); }
.star svg { fill: currentColor; }
.no-star { opacity: 0.35; }

.papers { display: flex; flex-direction: column; gap: 12px; }

/* If a large font makes the papers taller than the theater, the stage stays next to the script. */
@media (width >= 960px) {
  .auditorium { align-self: end; }
}

.sheet { padding: 0.8rem 1rem; border-radius: 6px; background: var(--paper); color: var(--ink); box-shadow: 0 3px 14px #0007; }
.sheet h2 { color: var(--faded-ink); font: 700 0.72rem var(--font-sans); letter-spacing: 0.09em; text-transform: uppercase; }

/* A disabled button hears no press, so the page can't stop a stray one from highlighting it. */
button:disabled { user-select: none; }

/* The workshop grows as it's filled in, and would move under the pointer if it were centered. */
dialog:has(.worksheets) { margin-top: 1rem; }

/* A word's tooltip lies over the pins beside it, or over other words in the workshop. */
.word-tip { pointer-events: none; }

/* A notice keeps clear of Hint and Reset. */
.toasts { --toasts-inset: auto auto 1rem 1rem; }

dialog.confirm, .toast { border: 6px double #b8923f; background: var(--paper); color: var(--ink); overflow-wrap: anywhere; }

@media (width < 960px) {
  .house { max-width: 760px; padding-inline: 8px; }
  main { grid-template-columns: minmax(0, 1fr); gap: 8px; }
  .papers { display: contents; }
  .reading { order: 1; }
}

/* There's room for the ring round a gap that's scrolled into sight. */
.desk button { scroll-margin-bottom: 8px; }

/* Where a script can be taller than the window, the prompter's words stay in sight above it. */
@media (620px <= width < 960px), (width < 620px) and (height <= 620px) {
  /* The theater, which is 0.48 as high as it's wide, goes above the window but for a sliver. */
  .prompting .auditorium { position: sticky; z-index: 2; top: calc(16px - 0.48 * min(100vw, 760px)); background: #1d1016; }
  .prompting :is(.desk button, .reading ol) { scroll-margin-top: 100px; }
}

/* The stage stays in sight while a long script scrolls under it. */
@media (width < 620px) and (height > 620px) {
  .auditorium { position: sticky; z-index: 2; top: 0; background: #1d1016; }

  /* The focus stays clear of the stage, which is 0.48 as high as it's wide, and of the surtitle. */
  .desk button, .reading ol { scroll-margin-top: calc(48vw + 84px); }
}

@media (width < 620px) {
  .masthead { gap: 0; }
  .masthead h1 { font-size: 1.35rem; }
  .masthead nav { justify-content: end; }
  .night { font-size: 0.92rem; }
  .tools { flex: 100%; justify-content: space-between; }
  .tools button:not(.icon) { padding-inline: 0.3rem; font-size: 0.82rem; }
}

/* A count of endings with several digits needs the room that these icons take. */
@media (width < 360px) {
  .tools button:not(.icon) svg { display: none; }
}

@media (prefers-reduced-motion: reduce) {
  *, ::before, ::after { animation: none !important; transition: none !important; }
}
