.box-chart {
  grid-area: box;
  display: grid;
  grid-template-columns: 4fr 3fr;
  align-items: center;
  margin: 0;
  border-top: 1px solid var(--trim);
}
svg { display: block; width: 100%; max-width: 27rem; margin: 0 auto }
text { fill: var(--muted-foreground); font-size: 15px }

figcaption { margin: 0; padding: 0.75rem 1.5rem; text-align: left }
figcaption p { margin: 0 0 0.6em; font: 700 1.2rem / 1.3 var(--font-heading); font-variant-numeric: lining-nums }
figcaption p:first-child { color: var(--foreground) }
figcaption small { display: block; font: 0.9rem / 1.4 var(--font-sans) }
figcaption p small { color: inherit }

.axis { fill: none; stroke: var(--muted-foreground) }
.box { fill: none; stroke: var(--foreground); stroke-width: 2; stroke-dasharray: 6 4 }
.joules { fill: var(--foreground); stroke: var(--sheet); stroke-width: 4; stroke-linejoin: round; paint-order: stroke; font-weight: 700 }
.full-lift { fill: var(--hand); fill-opacity: 0.25; stroke: var(--hand); stroke-width: 2 }
.heat, .stripe { stroke: var(--heat); stroke-width: 2 }
.cut-off, .cut-off text { fill: var(--hand); font-weight: 600 }
.tear { stroke: var(--sheet); stroke-width: 5; stroke-dasharray: 4 3 }

@media (max-width: 56rem) {
  .box-chart { grid-template-columns: 1fr }
  figcaption { padding: 0 0.75rem 0.75rem }
}
