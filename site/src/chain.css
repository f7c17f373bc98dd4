.chained { grid-template: "terms terms" "stages stages" "picture picture" "controls asking" "account account" "box box" "doubt doubt" "waste waste" / 4fr 3fr }
.stages { grid-area: stages; display: grid; grid-template-columns: minmax(11.5rem, 5fr) 10fr 5fr 5fr; gap: 0.75rem 1.75rem; padding: 0.9rem 1.5rem }
.stages fieldset { display: grid; min-width: 0; margin: 0; padding: 0; border: 0 }
.stages fieldset > :global(*) { align-self: end; min-width: 0 }
.stages legend { margin-bottom: 0.25rem; padding: 0; font: 700 1.15rem / 1.3 var(--font-heading) }
.stages :global(:is(input, select)) { height: 2rem }
.stages :global(b) { white-space: nowrap }
.readings { display: none; grid-template-columns: auto auto; margin: 0; padding: 0.5rem 0.75rem 0; font-size: 0.9rem; font-variant-numeric: tabular-nums; white-space: nowrap }
.readings .of-piano { text-align: right }
.frictions { display: grid; grid-template-columns: repeat(3, 1fr); gap: 1rem; align-items: end }
.frictions :global(input) { --primary: var(--heat); --ring: var(--heat) }
.goal path { stroke: currentColor; stroke-width: 2.5; stroke-dasharray: 9 5 }
.goal text { fill: currentColor; font-size: 19px; font-weight: 700; text-anchor: end }

@media (max-width: 56rem) {
  .chained { grid-template: "terms" "stages" "picture" "controls" "asking" "account" "box" "doubt" "waste" / 1fr }
  .stages { grid-template-columns: 1fr 1fr; column-gap: 0.5rem; padding-inline: 0.75rem }
  .stages fieldset:nth-child(-n + 2) { grid-column: span 2 }
  .stages legend { font-size: 0.95rem }
  .frictions label { font-size: 0.85rem }
  .picture :global(.floor-note) { display: none }
  .readings { display: grid }
  .goal path { stroke-width: 5 }
  .goal text { font-size: 42px }
}
