.question { display: grid; align-content: center; outline: none }
header { display: flex; flex-wrap: wrap; gap: 0.25rem 0.75rem; align-items: center; justify-content: space-between }
h3 { margin: 0; font: 700 1.4rem / 1.25 var(--font-heading) }
p { margin: 0.35rem 0 0 }

.guesses { display: grid; grid-template-columns: 1fr 1fr; gap: 0.75rem; margin-top: 0.9rem }
.guesses.three { grid-template-columns: 1fr; gap: 0.5rem }
.guesses button {
  height: 3rem;
  border: 0;
  background: var(--foreground);
  color: var(--paper);
  font-size: 1rem;
  font-weight: 600;
}
.guesses button:hover { background: var(--hand) }

.gauge { position: relative; height: 0.7rem; margin: 1.3rem 0 0.7rem; background: var(--trim) }
.gauge div { position: absolute; bottom: 0; height: 100% }
.ideal { background: repeating-linear-gradient(120deg, var(--heat) 0 2px, transparent 2px 5px) }
.legend { display: block; margin-top: -0.4rem; font-size: 0.78rem; text-align: right }
.reaching { background: var(--hand) }
.gauge .weight-mark {
  bottom: -0.2rem;
  height: 1.9rem;
  padding-left: 0.3rem;
  border-left: 2px solid var(--piano);
  color: var(--piano);
  font: 600 0.78rem / 1 var(--font-sans);
}

@media (prefers-reduced-motion: no-preference) {
  .ideal, .reaching { animation: build-up 500ms ease-out }
}

@keyframes build-up {
  from { width: 0 }
}
