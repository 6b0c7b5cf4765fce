.worksheet { --square-height: 2.1rem; }
header { display: flex; flex-wrap: wrap; align-items: center; gap: 0.4rem; }
h2 { flex: 1 0 100%; }
header button { height: 2rem; min-height: 0; padding: 0 0.45rem; gap: 0.25rem; font-size: 0.76rem; }

.tools { display: flex; margin-right: auto; }
.tools button { border-radius: 0; }
.tools button + button { border-left: 0; }
.tools button:focus-visible { position: relative; }
.tools [aria-pressed="true"] { background: var(--navy); color: var(--linen); }

/* Beside the man, the tab above the sheet names it. */
@media (width > 62rem) {
  .worksheet { --square-height: clamp(1.6rem, 4.2vh, 2.3rem); gap: 0.4rem; padding: 0.45rem 0.6rem; }
  h2 { flex-basis: 0; }
  h2:has(+ .tools) { display: none; }
  header button { height: 1.75rem; }
}
