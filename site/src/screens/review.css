.review {
  display: grid;
  grid-template: minmax(0, 1fr) / minmax(0, 1fr);
  width: min(72rem, 96vw);
  max-width: none;
  height: min(46rem, 94dvh);
  max-height: none;
  padding: clamp(0.6rem, 2vw, 1.25rem);
  background: var(--table);
  color: var(--cord);
}
