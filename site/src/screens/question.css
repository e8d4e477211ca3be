.question { --choice: clamp(9rem, 22vw, 13rem); grid-template-columns: 1fr repeat(2, var(--choice)) }
.prompt { display: grid; gap: 0.6rem; padding-inline-end: 1.5rem }

.clock { display: flex; align-items: center; gap: 0.75rem; color: var(--gold) }
.clock.urgent { color: var(--knot) }
.clock span { width: 2.5rem; font-weight: 700; font-variant-numeric: tabular-nums; text-align: end }
.track { flex: 1; height: 0.5rem; border-radius: 1rem; background: var(--raised); overflow: hidden }
.track div { height: 100%; border-radius: inherit; background: currentColor }

.choice {
  height: 4.25rem;
  gap: 0.75rem;
  border: 0;
  border-radius: 1rem;
  background: var(--free);
  color: var(--table);
  font-size: 1.4rem;
  font-weight: 800;
}

.choice.knot { background: var(--knot) }
.choice:hover { filter: brightness(1.08) }
.choice :global(kbd) { border: 0; color: inherit; font-size: 0.9rem }
.choice :global(kbd.shortcut) { background: rgb(0 0 0 / 0.13) }

/* It has the clock's place, which keeps it away from the answers. */
.lift { justify-self: start; white-space: nowrap }

@media (hover: none) {
  button :global(kbd) { display: none }
}

@media (width < 46rem) and (orientation: portrait) {
  .question { grid-template-columns: 1fr 1fr }
  .prompt { grid-column: 1 / -1; padding: 0 }
}

/* A pair lies side by side here, so each answer goes under its own cord. */
@media (orientation: landscape) {
  .pair .question { grid-template-columns: var(--choice) 1fr var(--choice) }
  .pair .choice:first-of-type { order: -1 }
  .pair .prompt { padding-inline: 0.75rem; text-align: center }
  .pair .lift { justify-self: center }
}

/* In the shortest windows, round.css gives this panel less height than a reveal's, and says so by a name. */
@container packed-upright (width > 0) {
  .pair .question { grid-template-rows: auto minmax(0, 4.25rem); gap: 0.25rem 0.5rem }
  .pair .prompt { grid-template-columns: auto minmax(0, 1fr); gap: 0.5rem; line-height: 1.25rem }
  .pair .prompt h2 { font-size: 0.8rem; line-height: inherit; white-space: nowrap }
  .pair .clock { gap: 0 }
  .pair .choice { height: 100%; min-height: 0; font-size: 1.2rem }

  /* The clock's place is too low for a button here, so this one shares a row with the answers. */
  .pair .liftable { grid-template-columns: auto 1fr 1fr; column-gap: 0.35rem }
  .pair .liftable .prompt { display: contents }
  .pair .liftable h2 { grid-column: 1 / -1 }
  .pair .liftable button { height: 100%; gap: 0.25rem; padding: 0 0.35rem; font-size: 1rem }
  .pair .liftable .lift { font-size: 0.8rem }
}

@container packed-flat (width > 0) {
  .question { --choice: 8.5rem; gap: 0.5rem }
  .prompt { gap: 0; padding: 0 }
  .prompt h2 { font-size: 0.9rem; white-space: nowrap }
  .choice { height: 2.75rem; gap: 0.5rem; padding: 0; font-size: 1.1rem }

  .liftable { --choice: 7.5rem; grid-template-columns: 1fr auto repeat(2, var(--choice)) }
  .pair .liftable { grid-template-columns: var(--choice) 1fr auto var(--choice) }
  .liftable .prompt { display: contents }
  .liftable .prompt h2 { font-size: 0.8rem; white-space: normal }
  .lift { height: 2.75rem; padding-inline: 0.5rem; font-size: 0.9rem }
}
