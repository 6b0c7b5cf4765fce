.leaflet { width: 56rem; max-width: calc(100vw - 1rem); border: 6px double var(--red); background: var(--paper); color: var(--ink); }
.broad { width: 96rem; max-height: calc(100dvh - 1rem); padding: 0.8rem min(1rem, 2.5vw); }
.leaflet header { display: flex; align-items: center; justify-content: space-between; margin-bottom: 0.8rem; }
h2 { font-size: 1.1rem; }
