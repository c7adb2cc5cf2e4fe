h3 { margin: 0.15rem 0; color: #7d1c22; font: 700 1.3rem/1.2 var(--font-heading); }
button { float: right; margin: -0.4rem -0.5rem 0 0; border: 1px solid #c9b283; background: #fffdf6; }
blockquote { margin: 0; padding: 0; border: 0; color: inherit; font: italic 1rem/1.3 var(--font-heading); }
ul { display: grid; grid-template-columns: repeat(auto-fit, minmax(16rem, 1fr)); gap: 3px 1rem; margin: 0.55rem 0 0; padding: 0; }

/* The last column keeps room for Yes or No, so that a verdict can't wrap a wish and move the script. */
li { display: grid; grid-template-columns: auto 1fr 2.5rem; align-items: center; gap: 0.55rem; margin: 0; font-weight: 700; }

.face { width: 32px; height: 32px; border: 2px solid var(--ink); border-radius: 50%; }
.granted, .denied { display: flex; justify-self: end; align-items: center; gap: 0.2rem; font-size: 0.85rem; }
.granted { color: var(--leaf); }
.denied { color: var(--alarm); }

@media (width < 960px) {
  .request { order: -1; }
  .face { width: 26px; height: 26px; }
}
