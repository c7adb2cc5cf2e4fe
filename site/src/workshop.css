.worksheets { display: grid; grid-template-columns: repeat(auto-fit, minmax(min(21rem, 100%), 1fr)); gap: 1rem 1.6rem; }
.report { display: grid; align-content: start; gap: 0.5rem; }
h3 { margin: 0; color: #7d1c22; font: italic 700 1.15rem var(--font-heading); }

.figures { display: grid; grid-template-columns: 2fr 4fr 3fr; gap: 0.3rem; margin: 0; }
.figures div { display: flex; flex-direction: column-reverse; justify-content: start; padding: 0.3rem; border-radius: 6px; background: #170d12; text-align: center; }
dt { color: var(--paper); font-size: 0.75rem; line-height: 1.15; }
dd { margin: 0; color: var(--gold); font: 700 1.6rem/1.1 var(--font-heading); }

/* There's room for two lines, so that the buttons seldom move. */
p { min-height: 2.5em; margin: 0.4rem 0 0; font: 0.95rem/1.25 var(--font-heading); overflow-wrap: anywhere; }
.refusal { color: var(--alarm); }

.buttons { display: flex; flex-wrap: wrap; gap: 0.5rem; }
.buttons button { border: 1px solid #c9b283; background: #fffdf6; }
.buttons .put-on { flex: auto; border: 2px solid var(--ink); background: var(--gold); color: var(--ink); font-weight: 700; }
.buttons .put-on:hover { background: #ffd873; }

.endings { display: grid; gap: 0.5rem; margin-top: 0.8rem; padding-top: 0.4rem; border-top: 3px double #b8923f; }
.endings button { justify-self: start; color: #7d1c22; font-weight: 700; }
