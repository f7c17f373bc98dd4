@import "stet/look";

@palette { color: #bd560f; gray: warm }

:root {
  --font-size: 15px;
  --font-heading: "Iowan Old Style", "Palatino Linotype", Palatino, Georgia, "Liberation Serif", serif;

  /* Three colors mean the same thing everywhere: the hand's work, the piano's, and friction's. */
  --hand: light-dark(#b5500b, #f7a05a);
  --piano: light-dark(#2b569b, #8db4f2);
  --heat: light-dark(#bb2150, #ff7d9f);

  --paper: light-dark(#faf6ee, #191715);
  --sheet: light-dark(#fffefb, #23201d);
  --wall: light-dark(#f3ead8, #403c39);
  --wainscot: light-dark(#ece0c8, #474240);
  --trim: light-dark(#e3d5b8, #514b46);
  --floor: light-dark(#b9946a, #6b543d);
  --wood: #d09a56;
  --brass: #dcab3c;
  --steel: #86a5a8;
  --iron: light-dark(#4b5259, #a9b1b8);
  --rope: light-dark(#94682f, #d9b67e);
}

html, body { background: var(--paper) }
main { max-width: 74rem; margin: 0 auto; padding: 0 1.5rem 4rem }
h1 { margin: 0; outline: none; font: 700 clamp(2.6rem, 6vw, 4.4rem) / 1 var(--font-heading); letter-spacing: -0.02em }
.lead { margin: 1rem 0 0; font: 1.25rem / 1.5 var(--font-heading) }
.of-hand { color: var(--hand) }
.of-piano { color: var(--piano) }
.of-heat { color: var(--heat) }

.scene { display: block; width: 100%; user-select: none; -webkit-user-select: none; -webkit-tap-highlight-color: transparent }
.rope { fill: none; stroke: var(--rope); stroke-width: 3.5; stroke-linecap: round; stroke-linejoin: round }
.iron { fill: var(--iron) }
.ironwork { fill: none; stroke: var(--iron); stroke-width: 4; stroke-linecap: round; stroke-linejoin: round }
.brass { fill: var(--brass); stroke: #7d5c12; stroke-width: 1.3; stroke-linejoin: round }
.wood { fill: var(--wood); stroke: #7f5623; stroke-width: 1.3 }
.notches { stroke: #7f5623; stroke-width: 5; stroke-dasharray: 1 9 }
.caption { fill: var(--foreground); font-size: 15px; font-weight: 600; text-anchor: middle }
.ranged-right { text-anchor: end }
.trail { fill: none; stroke: currentColor; opacity: 0.55; pointer-events: none }
.trail.of-piano { opacity: 0.3 }
.bar { stroke: var(--iron); stroke-linecap: square }
.holes { stroke: #7d5c12; stroke-width: 7; stroke-linecap: round }
.unused { opacity: 0.4 }
.threadable .wheel { cursor: pointer }
.threadable .wheel:hover { opacity: 1 }
.target { fill: none; stroke: var(--hand); stroke-width: 2; stroke-dasharray: 5 4; pointer-events: none }
.knot { fill: #e8731c; stroke: white; stroke-width: 2.5; cursor: grab }
.tag { fill: var(--sheet); stroke: var(--iron) }
.slider-hint { fill: transparent; cursor: ew-resize }
.slider-hint path { stroke: var(--hand); stroke-width: 3.5; stroke-linecap: round; stroke-linejoin: round }

.opening { display: grid; grid-template-columns: 5fr 6fr; gap: 0.75rem 3.5rem; padding-top: 3.5rem }
.opening .picture { grid-row: span 2; align-self: center; overflow: hidden; border-radius: 1rem }
.opening .asking { display: grid; min-height: 10.5rem }

.lesson { margin-top: 4.5rem }
.heading { display: grid; grid-template-columns: 15rem 1fr; gap: 0.5rem 2rem; align-items: end; margin-bottom: 1rem }
.heading h2 { margin: 0; font: 700 2.3rem / 1.1 var(--font-heading) }
.heading small {
  display: block;
  color: var(--hand);
  font: 700 0.78rem / 1.5 var(--font-sans);
  letter-spacing: 0.1em;
  text-transform: uppercase;
}
.heading p { margin: 0; font: 1.15rem / 1.45 var(--font-heading) }

.sheet { display: grid; overflow: hidden; border: 1px solid var(--trim); border-radius: 1rem; background: var(--sheet) }
.sheet > * { min-width: 0 }
.sheet > .picture { grid-area: picture }
.sheet > .controls { grid-area: controls; display: grid; gap: 0.5rem; align-content: center; padding: 0.75rem 1.5rem }
.sheet > .asking { grid-area: asking; display: grid; min-height: 11.5rem; padding: 0.75rem 1.5rem }
.single { grid-template: "picture chart" "controls asking" "account account" / 4fr 3fr }
input[type="range"] { width: 100% }

@media (max-width: 56rem) {
  main { padding-inline: 0.75rem }
  .opening { grid-template-columns: 1fr; padding-top: 1.5rem }
  .heading { grid-template-columns: 1fr }
  .sheet > :is(.controls, .asking) { padding-inline: 0.75rem }
  .arm, .floor-note { font-size: 20px }
  .single { grid-template: "picture" "controls" "asking" "account" "chart" / 1fr }
}
