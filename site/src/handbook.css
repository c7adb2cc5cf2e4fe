.pages { display: grid; grid-template-columns: repeat(auto-fit, minmax(min(20rem, 100%), 1fr)); gap: 1rem 2rem; }
section { display: grid; align-content: start; gap: 0.7rem; }
p, dl, ul, h3 { margin: 0; padding: 0; }
h3 { color: #7d1c22; font: 700 1.1rem var(--font-heading); }

dl { display: block; padding-left: 0.8rem; border-left: 3px solid var(--gold); }
dt { color: #7d1c22; font: 700 1rem var(--font-heading); }
dd { margin: 0 0 0.4rem; }
.keys { color: var(--faded-ink); font-size: 0.88rem; }

li { display: grid; grid-template-columns: 4.6rem 36px 30px 1fr; align-items: center; gap: 0.5rem; margin: 0 0 0.55rem; font-size: 0.88rem; line-height: 1.25; }
li b { font: 700 1rem var(--font-heading); }
li i { color: var(--faded-ink); }
.thing { height: 36px; }
.action { display: grid; place-items: center; height: 30px; border-radius: 8px; background: var(--track-color); color: #fff; }

/* On a small phone, a meaning goes under its word, where it has room. */
@media (width < 420px) {
  li { row-gap: 0.1rem; }
  li > :last-child { grid-column: 1 / -1; }
}
