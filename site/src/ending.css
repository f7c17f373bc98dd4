section { max-width: 52rem; margin: 5rem auto 0; text-align: center }
h2 { margin: 0; font: 700 2.3rem / 1.1 var(--font-heading) }
h3 { margin: 2.25rem 0 0.75rem; font: 700 1.15rem var(--font-heading) }
ul { display: grid; grid-template-columns: repeat(auto-fit, minmax(10rem, 1fr)); gap: 0.75rem; margin: 0; padding: 0 }
li { display: grid; place-content: center; margin: 0; padding: 1rem 0.25rem; border: 2px dashed var(--trim); border-radius: 0.75rem }
li.lifted, li.settled { border-style: solid; background: var(--sheet) }
.jobs { grid-template-columns: repeat(auto-fit, minmax(9rem, 1fr)) }
a, strong { color: inherit; font-weight: 600 }
b { font: 700 1.8rem / 1.3 var(--font-heading); font-variant-numeric: lining-nums }
.score { margin: 1.25rem 0 0.75rem }
