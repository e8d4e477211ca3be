.report { display: grid; gap: 0.25rem; align-content: start; justify-items: start }
.lead, small, .tally, .link { color: var(--faint) }
.lead, .link { font-size: 0.9rem }

ol { display: grid; gap: 1.1rem; width: 100%; margin: 0.8rem 0; padding: 0; list-style: none }
li { display: grid; grid-template-columns: auto 1fr auto; align-items: center; gap: 0.15rem 0.9rem; margin: 0 }
li > :global(svg) { grid-row: span 4 }

.kind::first-letter { text-transform: uppercase }
.tally { font-variant-numeric: tabular-nums }
.bar, small, .practice { grid-column: 2 / -1 }
.bar { height: 0.45rem; border-radius: 1rem; background: var(--raised); overflow: hidden }
.bar div { height: 100%; border-radius: inherit; background: var(--knot) }
small { font-size: 0.82rem; line-height: 1.3 }

.practice { display: flex; flex-wrap: wrap; align-items: center; justify-content: space-between; gap: 0.25rem 0.5rem }
.practice, .practice button { font-size: 0.9rem }
.level, .unsaved { color: var(--gold) }
