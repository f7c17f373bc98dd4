.chooser :global([role="tablist"]) {
  display: grid;
  grid-template-columns: repeat(6, 1fr);
  gap: 0.5rem;
  margin: 0 0 0.75rem;
  overflow: visible;
  border: 0;
  box-shadow: none;
}
.chooser :global([role="tab"]) {
  justify-content: center;
  height: auto;
  min-height: 2.75rem;
  margin: 0;
  padding: 0.25rem 0.5rem;
  border: 1px solid var(--trim);
  border-radius: 0.6rem;
  background: var(--sheet);
  box-shadow: none;
  color: var(--foreground);
  font-weight: 600;
  outline-offset: 2px;
  white-space: normal;
}
.chooser :global([role="tab"][aria-selected="true"]) { border-color: var(--hand); background: var(--hand); color: var(--sheet) }
.chooser :global([role="tabpanel"]) { margin: 0; padding: 0; border-radius: 1rem }

.terms {
  grid-area: terms;
  display: flex;
  gap: 0.5rem 1.5rem;
  justify-content: space-between;
  margin: 0;
  padding: 0.75rem 1.5rem;
  border-bottom: 1px solid var(--trim);
}
dt { color: var(--muted-foreground); font-size: 0.85rem }
dd { margin: 0; font: 700 1.3rem / 1.25 var(--font-heading); font-variant-numeric: lining-nums }

.doubt {
  grid-area: doubt;
  display: grid;
  grid-template-columns: 4fr 3fr;
  gap: 0.5rem 0;
  align-items: center;
  padding-block: 0.75rem;
  border-top: 1px solid var(--trim);
  outline: none;
}
.doubt > * { padding-inline: 1.5rem }
.doubt h3 { margin: 0; font: 700 1.15rem / 1.3 var(--font-heading) }
.doubt p { margin: 0 }
.doubt button { width: 100%; height: 3rem; font-size: 1rem; font-weight: 600 }

@media (max-width: 56rem) {
  .chooser :global([role="tablist"]) { grid-template-columns: 1fr 1fr }
  .terms { display: grid; grid-template-columns: 1fr 1fr; padding-inline: 0.75rem }
  .terms > :last-child { grid-column: span 2 }
  .doubt { grid-template-columns: 1fr }
  .doubt > * { padding-inline: 0.75rem }
}
