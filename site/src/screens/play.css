header { display: grid; grid-template-columns: 1fr auto 1fr; align-items: center; gap: 1rem }
h1 { font-size: 1.15rem; white-space: nowrap }

.progress { display: flex; align-items: center; gap: 0.45rem }
.pip { width: 0.8rem; min-width: 0; aspect-ratio: 1; border-radius: 50%; background: var(--raised) }
.pip.current { outline: 2px solid var(--cord); outline-offset: 2px }
.pip.right { background: var(--free) }

.pip.wrong {
  border-radius: 0;
  background: var(--knot);
  clip-path: polygon(20% 0, 50% 30%, 80% 0, 100% 20%, 70% 50%, 100% 80%, 80% 100%, 50% 70%, 20% 100%, 0 80%, 30% 50%, 0 20%);
}

.score { justify-self: end; color: var(--faint); white-space: nowrap }
.score b { color: var(--cord); font-size: 1.3rem; font-variant-numeric: tabular-nums }

@media (width < 46rem) {
  header { grid-template-columns: minmax(0, 1fr) auto }
  h1 { position: absolute; clip-path: inset(50%) }
  .progress { gap: 0.35rem; padding-inline-start: 0.25rem }
}
