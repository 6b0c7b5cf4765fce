.tutor { display: flex; flex-direction: column; gap: 0.4rem; }
button { flex: none; }
#price { color: var(--faded-ink); font-size: 0.85rem; font-style: italic; line-height: 1.15; }

.lesson {
  flex: 1 0 auto;
  min-height: 4.6rem;
  padding: 0.2rem 0.45rem;
  border-left: 4px solid var(--pencil);
  background: var(--linen);
  color: var(--navy);
  font-size: 0.94rem;
  line-height: 1.2;
}

.waiting { border-color: #c9b488; background: #efe4c8; color: var(--faded-ink); font-style: italic; }
.accept:not([aria-disabled="true"]) { background: var(--gold); }

@media (width > 62rem) {
  .tutor { gap: 0.3rem; }
  button { height: 1.75rem; min-height: 0; padding: 0 0.45rem; font-size: 0.76rem; }
}

@media (min-width: 80rem) and (max-height: 54rem) {
  #price { font-size: 0.78rem; line-height: 1.1; }
  .lesson { padding-inline: 0.35rem 0.2rem; font-size: 0.85rem; line-height: 1.12; }
}
