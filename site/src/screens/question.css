.question { grid-template-columns: 1fr repeat(2, clamp(9rem, 22vw, 13rem)) }
.prompt { display: grid; gap: 0.6rem; padding-inline-end: 1.5rem }

.clock { display: flex; align-items: center; gap: 0.75rem; color: var(--gold) }
.clock.urgent { color: var(--knot) }
.clock span { width: 2.5rem; font-weight: 700; font-variant-numeric: tabular-nums; text-align: end }
.track { flex: 1; height: 0.5rem; border-radius: 1rem; background: var(--raised); overflow: hidden }
.track div { height: 100%; border-radius: inherit; background: currentColor }

.choice {
  height: 4.25rem;
  gap: 0.75rem;
  border: 0;
  border-radius: 1rem;
  background: var(--free);
  color: var(--table);
  font-size: 1.4rem;
  font-weight: 800;
}

.choice.knot { background: var(--knot) }
.choice:hover { filter: brightness(1.08) }
.choice :global(kbd) { border: 0; color: inherit; font-size: 0.9rem }
.choice :global(kbd.shortcut) { background: rgb(0 0 0 / 0.13) }

@media (hover: none) {
  .choice :global(kbd) { display: none }
}

@media (width < 46rem) and (orientation: portrait) {
  .question { grid-template-columns: 1fr 1fr }
  .prompt { grid-column: 1 / -1; padding: 0 }
}
