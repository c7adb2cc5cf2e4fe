h3 { margin: 0.15rem 0; color: #7d1c22; font: 700 1.3rem/1.2 var(--font-heading); }
blockquote { margin: 0; padding: 0; border: 0; color: inherit; font: italic 1rem/1.3 var(--font-heading); }
ul { display: grid; grid-template-columns: repeat(auto-fit, minmax(16rem, 1fr)); gap: 3px 1rem; margin: 0.55rem 0 0; padding: 0; }
li { display: flex; align-items: center; gap: 0.55rem; margin: 0; font-weight: 700; }

.face { flex: none; width: 32px; height: 32px; border: 2px solid var(--ink); border-radius: 50%; }
.wish { flex: 1; }
.granted, .denied { display: flex; align-items: center; gap: 0.2rem; font-size: 0.85rem; }
.granted { color: var(--leaf); }
.denied { color: var(--alarm); }

@media (width < 960px) {
  .request { order: -1; }
  .face { width: 26px; height: 26px; }
}
