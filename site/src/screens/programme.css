.programme {
  display: grid;
  grid-template-columns: repeat(auto-fill, minmax(min(11.5rem, 46%), 1fr));
  gap: 0.6rem;
  margin: 0;
  padding: 0;
  list-style: none;
}

li { margin: 0; }
.tour { grid-column: 1 / -1; }

a {
  display: flex;
  align-items: center;
  gap: 0.5rem;
  height: 100%;
  min-height: 3.2rem;
  padding-right: 0.4rem;
  border: 2px solid var(--ink);
  background: var(--paper);
  box-shadow: 2px 2px 0 var(--ink);
  color: var(--ink);
  text-align: left;
  text-decoration: none;
}

a:hover { background: var(--linen); }
.town { flex: 1; font-weight: bold; line-height: 1.1; }

.stub {
  display: grid;
  place-items: center;
  align-self: stretch;
  min-width: 2.4rem;
  border-right: 2px dashed var(--ink);
  background: var(--gold);
  font: bold 1rem var(--slab);
}
