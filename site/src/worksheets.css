section { display: grid; grid-template-columns: minmax(0, 1fr); align-content: start; gap: 0.5rem; }
h3 { margin: 0; color: #7d1c22; font: italic 700 1.15rem var(--font-heading); }
p { margin: 0; color: var(--faded-ink); font-size: 0.88rem; }
input:not([type="radio"]), textarea, select { width: 100%; min-width: 0; background-color: #fffdf6; color: var(--ink); font-family: var(--font-heading); }

.field { display: grid; grid-template-columns: auto 1fr; align-items: baseline; gap: 0.15rem 0.5rem; }
.field label { font-weight: 700; }
.field small { color: var(--faded-ink); font-size: 0.78rem; text-align: end; }
.field :is(input, textarea) { grid-column: 1 / -1; font-size: 1rem; font-weight: 700; }

/* There's room for a long draft, so the vocabulary doesn't move as it's tapped. */
textarea { min-height: 5rem; line-height: 1.25; letter-spacing: 0.02em; text-transform: uppercase; resize: none; }

/* Each backdrop's radio button lies unseen over its picture. */
.backdrops { display: grid; grid-template-columns: repeat(auto-fit, minmax(4rem, 1fr)); gap: 0.4rem; }
.backdrops label { position: relative; display: grid; gap: 0.15rem; font-size: 0.75rem; }
.backdrops input { position: absolute; z-index: 1; inset: 0; width: 100%; height: 100%; margin: 0; opacity: 0; cursor: pointer; }
.backdrops svg { width: 100%; height: auto; border-radius: 4px; box-shadow: 0 0 0 1px #c9b283; }
.backdrops :checked + svg { box-shadow: 0 0 0 3px var(--ink); }
.backdrops label:has(:focus-visible) { border-radius: 4px; outline: 2px solid var(--alarm); outline-offset: 4px; }

.vocabulary { display: grid; grid-template-columns: repeat(auto-fill, minmax(4.3rem, 1fr)); gap: 0.3rem; }
.vocabulary button { display: flex; justify-content: center; align-items: center; gap: 0.3rem; height: 2.1rem; padding: 0; border: 1px solid #c9b283; border-radius: 6px; background: #fffdf6; color: #27568f; font: 700 0.82rem var(--font-heading); }
.vocabulary button:hover { border-color: var(--ink); }
.vocabulary .mark { padding-bottom: 0.9rem; border: 2px solid var(--ink); background: var(--gold); color: var(--ink); font-size: 2rem; line-height: 0; }
.vocabulary .take-back { color: var(--ink); font: 0.75rem/1 var(--font-sans); }

.model { display: block; width: 100%; height: auto; overflow: hidden; }
:is(.model, .backdrops) :global(*) { animation: none !important; }

.settings { display: grid; grid-template-columns: repeat(auto-fill, minmax(7.4rem, 1fr)); gap: 0.4rem 0.5rem; }
.setting { display: grid; grid-template-columns: auto minmax(0, 1fr); align-items: center; gap: 0.15rem 0.35rem; }
.setting b { font: 700 0.82rem var(--font-heading); }
.setting select { grid-column: 1 / -1; }
.face { width: 24px; height: 24px; border: 1.5px solid var(--ink); border-radius: 50%; }

@media (width < 420px) {
  textarea { min-height: 7.5rem; }
  .settings { grid-template-columns: 1fr; }
  .setting { grid-template-columns: auto 4.2rem minmax(0, 1fr); }
  .setting select { grid-column: auto; }
}
