.surtitle {
  display: flex;
  align-items: center;
  gap: 0.7rem;
  height: 66px;
  padding-right: 0.7rem;
  border-radius: 0 0 6px 6px;
  background: #170d12;
  box-shadow: 0 0 0 1px #5a3a35;
  color: var(--paper);
}

/* Long text grows up over the audience, so that it's never cut off and the script never moves. */
p {
  position: relative;
  flex: 1;
  align-content: center;
  align-self: end;
  min-height: 100%;
  margin: 0;
  padding: 3px 0 3px 1rem;
  border-radius: 0 6px;
  background: inherit;
  font: 1.08rem/1.25 var(--font-heading);
}

strong { color: var(--gold); }
.flop { color: #ff9d8a; }

.call { flex: none; min-width: 9.5rem; height: 46px; background: var(--gold); color: var(--ink); font-weight: 700; }
.call:hover { background: #ffd873; }

@media (width < 620px) {
  .surtitle { height: 78px; gap: 0.4rem; padding-right: 0.4rem; }
  p { padding-left: 0.6rem; font-size: 0.9rem; line-height: 1.2; }
  .call { min-width: 0; width: 6.4rem; padding-inline: 0.3rem; font-size: 0.82rem; line-height: 1.1; white-space: normal; }
}

.call.encore { min-width: 0; width: 40px; padding: 0; background: #47303a; color: var(--paper); }
