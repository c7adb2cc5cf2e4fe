.reading { display: flex; flex: 1; flex-direction: column; min-height: 0; }
ol { margin: 0.35rem -0.4rem 0; padding: 0; overflow-y: auto; list-style: none; counter-reset: line; }

li {
  display: flex;
  gap: 0.55rem;
  margin: 0;
  padding: 0.2rem 0.4rem;
  border-radius: 6px;
  font: 1rem/1.25 var(--font-heading);
  counter-increment: line;
}

li::before { content: counter(line); color: var(--faded-ink); font-weight: 700; }
.nonsense { color: var(--alarm); font-style: italic; }
.current { background: #f7dd90; }
