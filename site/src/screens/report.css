.preamble { margin: 0; padding-bottom: 0.8rem; color: var(--faded-ink); font-style: italic; }

.report {
  --rows-height: 11rem;
  display: grid;
  grid-template-columns: repeat(auto-fill, minmax(min(20rem, 100%), 1fr));
  gap: 0 2rem;
  margin: 0;
  padding: 0;
  list-style: none;
}

li { display: grid; grid-template: auto 1fr auto / minmax(0, 1fr); gap: 0.3rem; margin: 0; padding: 0.7rem 0 1rem; border-top: 3px double var(--faded-ink); }
h3 { margin: 0; color: var(--red); font-size: 1rem; font-weight: bold; }
li p { margin: 0; padding-bottom: 0.3rem; color: var(--navy); line-height: 1.25; }
.answer h3 { color: #1f5a4c; text-transform: uppercase; }
