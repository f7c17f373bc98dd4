.wall { fill: var(--wall) }
.wainscot { stroke: var(--wainscot); stroke-width: 90; stroke-dasharray: 38 2 }
.trim { fill: var(--trim) }
.floor, .ceiling { fill: var(--floor) }
.floorboards { stroke: #0002; stroke-dasharray: 150 8 }
.shadow { fill: #0004 }
.twist { fill: none; stroke: light-dark(#e8cf9f, #7f5623); stroke-width: 2; stroke-dasharray: 3 7 }

.case { fill: #2b4a7c }
.edge { fill: #1b3159 }
.panel { fill: #23406e; stroke: #5f82bb }
.white-key { fill: #fffaf0 }
.black-key { fill: #121a2b }
.fittings { stroke: var(--brass); stroke-width: 6; stroke-linecap: round }
.sling { fill: none; stroke: var(--iron); stroke-width: 2.5; stroke-linejoin: round }
.ring { fill: none; stroke: var(--iron); stroke-width: 3 }
.weight { fill: #fffaf0; font: 700 21px var(--font-heading); text-anchor: middle }
.note { fill: var(--piano); stroke: var(--piano); stroke-width: 1.5; opacity: 0 }

.hand { cursor: grab }
.skin { fill: #dfa377; stroke: #8a5230; stroke-width: 1.3; stroke-linejoin: round }
.sleeve { fill: #bd560f }
.strength { fill: white; font-size: 15px; font-weight: 700; text-anchor: middle }
.strain-marks { stroke: var(--hand); stroke-width: 2.5; stroke-linecap: round }

@media (prefers-reduced-motion: no-preference) {
  .straining { animation: strain 130ms 10 alternate }
  .note { animation: float 1.8s ease-out }
}

@keyframes float {
  20%, 60% { opacity: 1 }
  to { transform: translateY(-46px) rotate(14deg) }
}

@keyframes strain {
  to { transform: translateY(3px) rotate(-4deg) }
}
