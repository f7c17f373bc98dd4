.first-pair { --metal: var(--brass) }
.second-pair { --metal: var(--steel) }
.spare { --metal: #c4bcae }
.picked, .carried { --metal: #f79a4d }
.carried { opacity: 0.8; pointer-events: none }
.swappable .gear { cursor: grab }
.swappable .gear:hover .teeth { stroke: var(--hand); stroke-width: 2.5 }

.drum { fill: none; stroke: #5d3d16; stroke-width: 5; pointer-events: none }
.teeth { fill: var(--metal); fill-opacity: 0.85; stroke: color-mix(in srgb, var(--metal), black 45%); stroke-width: 1.3; stroke-linejoin: round }
.hole { fill: color-mix(in srgb, var(--metal), black 25%) }
.count { fill: color-mix(in srgb, var(--metal), white 65%); stroke: color-mix(in srgb, var(--metal), black 45%) }
.gear text { fill: #1d1a17; font-size: 15px; font-weight: 700; text-anchor: middle }
.post { fill: none; stroke: var(--iron); stroke-width: 8; stroke-linecap: round }
.crank { stroke: #3a4046; stroke-width: 9; stroke-linecap: round }
.rack { fill: var(--sheet); stroke: var(--trim); stroke-width: 2 }
.rack-title { fill: var(--muted-foreground); font-size: 14px }

.mounts { display: grid; grid-template-columns: repeat(4, minmax(0, 1fr)); gap: 0.5rem; align-items: end }
.mounts select { width: 100%; min-width: 0 }

@media (max-width: 56rem) {
  .gear text, .rack-title { font-size: 19px }
  .mounts label { font-size: 0.85rem }
}

@media (prefers-reduced-motion: no-preference) {
  .gear { animation: fit 250ms ease-out }
}

@keyframes fit {
  from { scale: 0.6; opacity: 0 }
}
