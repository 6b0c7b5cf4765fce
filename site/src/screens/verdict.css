.stamp {
  align-self: center;
  padding: 0.15rem 0.7rem;
  border: 4px double;
  font-size: 1.05rem;
  rotate: -2deg;
  animation: thump 0.25s ease-in;
}

@keyframes thump { from { scale: 1.4; opacity: 0; } }

.upheld { margin-bottom: 0.6rem; color: #1f5a4c; font-size: 1.4rem; rotate: -4deg; }

.settlement {
  --rosette-size: 5.5rem;
  display: grid;
  flex: 1;
  place-content: center;
  justify-items: center;
  gap: 0.6rem;
  text-align: center;
}

h3 { margin: 0; font-size: 1.2rem; font-weight: bold; }
.tally { color: var(--faded-ink); font-style: italic; }
.afterwards { display: flex; flex-wrap: wrap; gap: 0.5rem; }
.afterwards > :global(button) { flex: auto; }
.comparison { display: grid; flex: 1; align-content: center; gap: 0.4rem; padding: 0; }
figure { display: grid; grid-template-columns: minmax(0, 5fr) minmax(0, 3fr); align-items: center; gap: 0.6rem; margin: 0; }
figcaption { display: grid; margin: 0; color: var(--ink); font-size: 0.88rem; }
