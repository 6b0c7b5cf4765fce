.masthead { display: flex; flex-wrap: wrap; align-items: center; justify-content: center; gap: 0.4rem 1rem; color: var(--paper); }
.masthead > a { flex: 0 1 22rem; }
.masthead > a svg { display: block; width: 100%; }
.pale { --letter-color: var(--paper); }
hgroup { display: block; flex: 1 1 16rem; text-align: center; }
h1 { margin: 0; color: var(--gold); font-size: 1.05rem; font-weight: bold; letter-spacing: 0.05em; line-height: 1.2; text-shadow: 2px 2px 0 var(--ink); text-transform: uppercase; }
hgroup p { margin: 0; color: var(--paper); font-style: italic; }
nav { display: flex; flex: 0 1 22rem; justify-content: end; gap: 0.5rem; }

@media (max-width: 52rem) {
  nav { justify-content: center; }
}
