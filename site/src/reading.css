.reading { display: flex; flex: 1; flex-direction: column; }
ol { margin: 0.35rem -0.4rem 0; padding: 0; overflow-y: auto; list-style: none; counter-reset: line; }

li {
  display: grid;
  grid-template-columns: auto 1fr;
  gap: 0.15rem 0.55rem;
  margin: 0;
  padding: 0.2rem 0.4rem;
  border-radius: 6px;
  font: 1rem/1.25 var(--font-heading);
  counter-increment: line;
}

li::before { content: counter(line); color: var(--faded-ink); font-weight: 700; }
.nonsense { color: var(--alarm); font-style: italic; }
.current { background: #f7dd90; }
.note { grid-column: 2; margin: 0; padding-left: 0.45rem; border-left: 3px solid var(--alarm); color: var(--ink); font: 0.84rem/1.25 var(--font-sans); }

/* Beside the theater, the list takes the room that's left, but always enough for a sentence and a
   note. What's in it doesn't count, so the gaps never move under the pointer. */
@media (width >= 960px) {
  ol { flex: auto; height: 88px; }
}
