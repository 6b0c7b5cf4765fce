.poster {
  display: grid;
  justify-items: center;
  gap: 0.7rem;
  width: min(100%, 58rem);
  margin: 0.4rem auto;
  padding: 1.5rem clamp(1.4rem, 4vw, 2.5rem) 2.2rem;
  border: 7px double var(--gold);
  outline: 5px dotted var(--gold);
  outline-offset: -1.1rem;
  background: repeating-conic-gradient(at 50% 24rem, var(--deep-red) 0 7.5deg, #7e131a 0 15deg);
  box-shadow: 0 0 0 3px var(--ink), 0 1rem 3rem #0008;
  color: var(--paper);
  text-align: center;
}

p, h1 { margin: 0; }
h1 { width: min(100%, 46rem); }
h1 svg { display: block; width: 100%; }
.presents { font-style: italic; letter-spacing: 0.04em; }
.pale { --letter-color: var(--paper); }
.star { fill: var(--gold); stroke: var(--ink); stroke-width: 2; }

.tableau {
  display: grid;
  grid-template-columns: 1fr 24rem 1fr;
  align-items: center;
  gap: 1.2rem;
  width: 100%;
  margin-top: -2.6rem;
}

section.vignette {
  aspect-ratio: 1.06;
  border: 5px solid var(--gold);
  border-radius: 50% 50% 0 0 / 9% 9% 0 0;
  box-shadow: 0 0 0 3px var(--ink);
  color: var(--ink);
}

.boasts { margin: 2rem 0 0; padding: 0; font: bold 1rem / 1.25 var(--slab); list-style: none; text-transform: uppercase; }
.boasts li { margin: 0; padding: 0.9rem 0; }
.boasts li + li { border-top: 4px double var(--gold); }
.boasts b { display: block; color: var(--gold); font-size: 2.6em; font-weight: 900; line-height: 1.05; text-shadow: 3px 3px 0 var(--ink); }

.pitch { max-width: 36rem; font-size: 1.12rem; }
.button { height: auto; padding: 0.75rem 1.6rem; font-size: 1rem; }
.season { display: grid; gap: 0.8rem; width: 100%; margin-top: 1.2rem; padding-top: 1rem; border-top: 4px double var(--gold); }
.season h2 { color: var(--gold); font-size: 1.1rem; }

@media (max-width: 52rem) {
  .tableau { grid-template-columns: 1fr 1fr; gap: 0 1rem; margin-top: -3%; }
  .vignette { grid-area: 1 / 1 / 2 / 3; justify-self: center; width: min(100%, 24rem); }
  .boasts { align-self: start; margin: 0; font-size: 0.68rem; }
  .boasts li { padding: 0.5rem 0; }
}
