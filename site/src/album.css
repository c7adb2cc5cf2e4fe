.tally { margin: 0 0 0.8rem; }
.postcards { display: grid; grid-template-columns: repeat(auto-fill, minmax(min(15rem, 100%), 1fr)); gap: 0.8rem; }

/* Every row of the album is as high as its tallest card. */
.postcards:not(.gallery) { grid-auto-rows: 1fr; }

.postcard {
  display: grid;
  align-content: start;
  justify-content: stretch;
  gap: 0.3rem;
  padding: 0.45rem;
  border-radius: 3px;
  background: #fffdf6;
  box-shadow: 0 1px 5px #2e1f1c55;
  text-align: start;
}

button.postcard:hover { box-shadow: 0 0 0 2px var(--ink); }
.postcard > svg { width: 100%; height: auto; }
.postcard :global(*) { animation: none !important; transition: none !important; }
b { font: 700 0.95rem/1.2 var(--font-heading); }
small { color: var(--faded-ink); font: 0.75rem/1.3 var(--font-heading); }

/* A play may have a hundred endings, so only those in sight are painted. */
.gallery { margin: 0; padding: 0; }
.gallery li { margin: 0; content-visibility: auto; contain-intrinsic-size: auto 11rem; }

.unseen {
  display: grid;
  place-items: center;
  min-height: 6rem;
  border: 0.45rem solid #fffdf6;
  border-radius: 3px;
  background: repeating-linear-gradient(90deg, #b02a30 0 16px, #8f1f28 16px 21px);
  box-shadow: 0 1px 5px #2e1f1c55;
  color: var(--gold);
  font: 700 2.2rem var(--font-heading);
}
