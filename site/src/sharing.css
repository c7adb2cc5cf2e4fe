.share { display: grid; grid-template-columns: auto minmax(0, 1fr); align-items: center; gap: 0.6rem; }
.share > :is(:first-child, textarea) { grid-column: 1 / -1; }
p { margin: 0; }
textarea { width: 100%; background: #fffdf6; color: var(--ink); word-break: break-all; resize: none; }
button { border: 2px solid var(--ink); background: var(--gold); color: var(--ink); font-weight: 700; }
button:hover { background: #ffd873; }
[role="status"] { font-weight: 700; }
