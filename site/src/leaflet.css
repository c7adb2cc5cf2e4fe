.leaflet { width: min(58rem, 100vw - 1rem); max-width: none; border: 6px double #b8923f; background: var(--paper); color: var(--ink); }
header { display: flex; align-items: center; justify-content: space-between; gap: 1rem; }
h2 { min-width: 0; margin: 0; overflow-wrap: anywhere; font: 700 1.6rem/1.15 var(--font-heading); }
