.assessment {
  display: grid;
  flex: 1;
  grid-template-columns: minmax(0, 4fr) minmax(0, 6fr) minmax(0, 4.4fr);
  grid-template-rows: minmax(26rem, 1fr) auto;
  gap: 0.75rem;
}
