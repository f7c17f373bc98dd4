.account {
  grid-area: account;
  display: flex;
  flex-wrap: wrap;
  gap: 0.5rem 3rem;
  align-items: center;
  justify-content: center;
  padding: 0.6rem 1.5rem;
  border-top: 1px solid var(--trim);
}
.playback, .idle { display: flex; flex: 1 1 16rem; gap: 1rem; align-items: center; min-height: 3rem; margin: 0 }
.idle { color: var(--muted-foreground) }
.playback label { flex: 1; gap: 0 }
.playback button { flex: none }
.equation {
  display: flex;
  gap: 0.3em;
  align-items: baseline;
  margin: 0;
  font: clamp(0.9rem, 3.8vw, 1.4rem) / 1.2 var(--font-heading);
  font-variant-numeric: lining-nums tabular-nums;
}
.term { display: grid; width: 4.6em; text-align: center }
.term b { white-space: nowrap }
.term small { color: inherit; font: 0.8rem / 1.2 var(--font-sans) }
.share { font: 600 0.9rem / 1.2rem var(--font-sans) }

/* This keeps the shares' room, so that the slider doesn't jump as the piano leaves the floor. */
.awaits-shares { padding-bottom: 1.2rem }

@media (max-width: 56rem) {
  .account { padding-inline: 0.75rem }
  .equation { width: 100%; gap: 0 }
  .term { flex: 1; width: auto }
}
