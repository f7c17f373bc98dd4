@import "stet/look";

@palette { color: #bd560f; gray: warm }

:root {
  --font-size: 15px;
  --font-heading: "Iowan Old Style", "Palatino Linotype", Palatino, Georgia, "Liberation Serif", serif;

  /* Three colors mean the same thing everywhere: the hand's work, the piano's, and friction's. */
  --hand: light-dark(#b5500b, #f7a05a);
  --piano: light-dark(#2b569b, #8db4f2);
  --heat: light-dark(#bb2150, #ff7d9f);

  --paper: light-dark(#faf6ee, #191715);
  --sheet: light-dark(#fffefb, #23201d);
  --wall: light-dark(#f3ead8, #403c39);
  --wainscot: light-dark(#ece0c8, #474240);
  --trim: light-dark(#e3d5b8, #514b46);
  --floor: light-dark(#b9946a, #6b543d);
  --wood: #d09a56;
  --brass: #dcab3c;
  --steel: #86a5a8;
  --iron: light-dark(#4b5259, #a9b1b8);
  --rope: light-dark(#94682f, #d9b67e);
}

html, body { background: var(--paper) }
main { max-width: 74rem; margin: 0 auto; padding: 0 1.5rem 4rem }
h1 { margin: 0; font: 700 clamp(2.6rem, 6vw, 4.4rem) / 1 var(--font-heading); letter-spacing: -0.02em }
.lead { margin: 1rem 0 0; font: 1.25rem / 1.5 var(--font-heading) }
.of-hand { color: var(--hand) }
.of-piano { color: var(--piano) }
.of-heat { color: var(--heat) }

.scene { display: block; width: 100%; user-select: none; -webkit-user-select: none }
.rope { fill: none; stroke: var(--rope); stroke-width: 3.5; stroke-linecap: round; stroke-linejoin: round }

.opening { display: grid; grid-template-columns: 5fr 6fr; gap: 0.75rem 3.5rem; padding-top: 3.5rem }
.opening .picture { grid-row: span 2; align-self: center; overflow: hidden; border-radius: 1rem }
.opening .asking { display: grid; min-height: 10.5rem }

@media (max-width: 56rem) {
  main { padding-inline: 0.75rem }
  .opening { grid-template-columns: 1fr; padding-top: 1.5rem }
}
