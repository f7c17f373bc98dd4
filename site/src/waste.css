.waste { grid-area: waste; display: grid; grid-template-columns: 4fr 3fr; border-top: 1px solid var(--trim) }
.waste > div { min-width: 0; padding: 1.25rem 1.5rem }
h3 { margin: 0; font: 700 1.4rem / 1.25 var(--font-heading) }
p { min-height: 3em; margin: 0.35rem 0 0.5rem }
.rounding { min-height: 0; margin: 0.75rem 0 0; color: var(--muted-foreground); font-size: 0.9rem }
.waste :global(:is(div, table, thead, tr, th, td)) { background: none }

/* The labels' size is in the drawing's units, as are the two widths that waste.stet sets. */
.diagram { --label-size: 16; container-type: inline-size; font-weight: 600 }
svg { display: block; width: 100%; fill: currentColor }
text { font-size: calc(var(--label-size) * 1px); text-anchor: middle }
.captions {
  display: grid;
  grid-template-columns: repeat(3, calc(var(--stage-width) * 100cqw / var(--flow-width)));
  justify-content: center;
  font-size: calc(var(--label-size) * 100cqw / var(--flow-width));
  line-height: 1.25;
  text-align: center;
}
.inside { fill: var(--sheet) }
.kept { fill: var(--hand); opacity: 0.45 }
.leak { color: var(--heat); opacity: 0.45 }
.worst .leak { opacity: 1 }
.stream { fill: none; stroke: currentColor }

@media (max-width: 56rem) {
  .waste { grid-template-columns: 1fr }
  .waste > div { padding-inline: 0.75rem }
  .diagram { --label-size: 18 }
  .captions span { display: block }
}

/* In a window of 375 pixels the diagram is 325 wide, so this is about 12.5 pixels. */
@media (max-width: 30rem) {
  .diagram { --label-size: 23 }
}

/* The table's columns close up, so that none is cut off in a narrow window. */
@media (max-width: 70rem) {
  .waste :global(table) { width: 100%; min-width: 0; font-size: 0.85rem }
  .waste :global(:is(th, td)) { min-width: 0; padding-inline: 0.25rem }
  .waste :global(:is(th, td:first-child)) { white-space: normal }
}
