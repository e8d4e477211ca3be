header { display: flex; align-items: center; justify-content: space-between; gap: 0.25rem }
h1 { font-size: clamp(0.8rem, 4vw, 1.15rem); white-space: nowrap }

/* It's no taller than a game's header, so that the mat has as much room as it does there. */
.stop {
  height: 1.9rem;
  min-height: 0;
  max-height: 100%;
  padding: 0 min(1rem, 2vw);
  font-size: clamp(0.75rem, 3.6vw, 0.9rem);
  white-space: nowrap;
}
