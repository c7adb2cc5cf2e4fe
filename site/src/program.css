.tally { margin: 0; }
h3 { margin: 0.8rem 0 0.3rem; color: #7d1c22; font: italic 700 1.15rem var(--font-heading); }
.tickets { display: grid; grid-template-columns: repeat(auto-fit, minmax(14rem, 1fr)); gap: 0.5rem; }

.ticket {
  display: grid;
  grid-template-columns: 2.5rem 1fr;
  align-items: center;
  gap: 0.6rem;
  min-height: 3.9rem;
  padding: 0 0.5rem 0 0;
  border: 1px solid #c9b283;
  border-radius: 6px;
  background: #fffdf6;
  font-size: 0.9rem;
  line-height: 1.2;
  text-align: start;
}

.ticket:hover { border-color: var(--ink); }
.ticket[aria-current="true"] { box-shadow: 0 0 0 2px var(--ink); }
.pleased { background: #f9e3a2; }
.stub { display: grid; place-items: center; align-self: stretch; border-right: 2px dashed #c9b283; font: 700 1.2rem var(--font-heading); }
q { display: block; font: italic 0.88rem/1.15 var(--font-heading); quotes: none; }
q :global(svg) { margin-right: 0.25em; fill: var(--gold); }

.own-plays { margin-top: 1.1rem; border-top: 3px double #b8923f; }
.heading { display: flex; flex-wrap: wrap; align-items: center; justify-content: space-between; gap: 0.3rem; margin: 0.6rem 0 0.5rem; }
.heading h3 { margin: 0; }
.write { border: 2px solid var(--ink); background: var(--gold); color: var(--ink); font-weight: 700; }
.write:hover { background: #ffd873; }
.own-plays p { margin: 0 0 0.5rem; }
.own-plays .tickets { grid-template-columns: repeat(auto-fill, minmax(min(16rem, 100%), 1fr)); margin: 0; padding: 0; }
li { display: grid; grid-template-rows: 1fr auto; margin: 0; }
li b { overflow-wrap: anywhere; }
small { display: block; margin: 0.15rem 0; color: var(--faded-ink); font: 0.72rem/1.25 var(--font-heading); }
li .ticket > :last-child { min-width: 0; padding-block: 0.3rem; overflow: hidden; }
.earned :global(svg) { fill: var(--gold); }
.errands { display: flex; flex-wrap: wrap; }
.errands button { color: var(--ink); }
