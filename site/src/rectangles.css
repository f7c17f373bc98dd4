.rectangles { grid-area: chart; position: relative; align-self: center; margin: 0.5rem; container-type: inline-size }
svg { display: block; width: 100% }
text { fill: var(--muted-foreground); font-size: 13px }

/* The caption sits above the curve, where no rectangle can reach. */
figcaption { position: absolute; top: 13%; right: 3%; width: 60%; margin: 0; text-align: left }
figcaption p { margin: 0 0 0.6em; font: 700 4.3cqw / 1.3 var(--font-heading); font-variant-numeric: lining-nums }
figcaption small { display: block; font: max(3cqw, 0.72rem) / 1.4 var(--font-sans) }
figcaption p small { color: inherit }

.axis { fill: none; stroke: var(--muted-foreground) }
.curve { fill: none; stroke: var(--muted-foreground); stroke-width: 1.5; stroke-dasharray: 0 5; stroke-linecap: round }
.whole { fill: currentColor; fill-opacity: 0.14; stroke: currentColor; stroke-width: 2 }
.done { fill: currentColor; fill-opacity: 0.6 }
.limit path { stroke: var(--foreground); stroke-width: 1.5; stroke-dasharray: 6 4 }
.limit text { fill: var(--foreground); font-weight: 600 }
.tried { fill: var(--sheet); stroke: var(--muted-foreground); stroke-width: 2 }
.tried.rose { fill: var(--success-mark); stroke: var(--success) }

@media (prefers-reduced-motion: no-preference) {
  .whole { transition: 200ms; transition-property: y, width, height }
}
