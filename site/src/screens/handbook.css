.duties, .method { display: grid; grid-template-columns: repeat(auto-fit, minmax(min(19rem, 100%), 1fr)); gap: 0.5rem 1.5rem; padding-bottom: 1rem; }
.duties p, .method p { margin: 0 0 0.6rem; }
.method { padding: 0.7rem 0 0.3rem; border-top: 3px double var(--faded-ink); }
.method h3 { margin-bottom: 0.3rem; }

.entry {
  display: grid;
  grid-template-columns: 1fr 1.3fr 1fr 1fr;
  align-items: center;
  gap: 0.8rem;
  padding: 0.7rem 0;
  border-top: 3px double var(--faded-ink);
}

h3 { margin: 0; color: var(--red); font-size: 1.1rem; font-weight: bold; }
.boast { margin: 0.1rem 0 0.5rem; font-style: italic; }
figure { margin: 0; }
figure svg { display: block; width: 100%; }
figcaption { margin: 0; color: var(--faded-ink); font-size: 0.85rem; text-align: center; }

@media (max-width: 44rem) {
  .entry { grid-template-columns: 1fr 1fr; }
}
