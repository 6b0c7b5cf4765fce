.pinboard { display: flex; flex: 1; flex-direction: column; gap: 0.5rem; }
form { display: flex; flex-flow: row wrap; align-items: center; gap: 0.4rem; max-width: none; }
form button { flex: 1 0 auto; margin: 0; }
select { flex: 9 1 7rem; width: auto; min-width: 0; border: 1.5px solid var(--ink); background-color: var(--linen); color: var(--ink); font-weight: bold; }
select:focus-visible { outline: 2px solid var(--ink); outline-offset: 2px; }
p, i { color: var(--faded-ink); font-style: italic; }

ul {
  display: grid;
  grid-template-columns: repeat(auto-fill, minmax(13rem, 1fr));
  grid-auto-rows: max-content;
  gap: 0.55rem 0.5rem;
  max-height: 19rem;
  margin: 0;
  padding: 0.4rem 3px;
  overflow-y: auto;
  list-style: none;
  scrollbar-color: var(--faded-ink) var(--paper);
}

li {
  position: relative;
  display: flex;
  align-items: center;
  justify-content: space-between;
  min-height: 2.8rem;
  margin: 0;
  padding: 0.15rem 0 0 0.5rem;
  scroll-margin: 0.5rem;
  border: 1.5px solid var(--ink);
  background: var(--linen);
  box-shadow: 1px 2px 0 #0003;
  font-size: 0.9rem;
  line-height: 1.2;
}

/* The head of the pin. */
li::before {
  content: "";
  position: absolute;
  top: -0.35rem;
  left: calc(50% - 0.3rem);
  width: 0.65rem;
  height: 0.65rem;
  border: 1px solid var(--ink);
  border-radius: 50%;
  background: radial-gradient(circle at 35% 35%, var(--linen), var(--gold) 45%);
}

li button { display: grid; flex: none; place-items: center; width: 1.6rem; height: 2rem; padding: 0; color: var(--faded-ink); }
li button:hover { color: var(--red); }
.finding { display: block; }
.broken { border-style: dashed; border-color: var(--red); }

/* A slip keeps room for its warning, or the cards below would move as a dragged one broke it. */
li:not(.broken) .finding { padding-block: 0.5rem; }
li :global(.warning) { display: flex; width: fit-content; height: 1rem; }

/* Beside the man, the pins scroll in the room that's left. */
@media (width > 62rem) {
  ul { flex: 1; contain: size; max-height: none; }
}
