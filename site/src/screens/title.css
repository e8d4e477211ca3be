.title {
  grid-row: 1 / -1;
  display: grid;
  grid-template: minmax(min-content, 36rem) auto / minmax(0, 25rem) minmax(0, 1fr);
  align-content: safe center;
  gap: 2rem 3rem;
}

.pitch { display: grid; align-content: center; gap: 1.1rem; color: var(--faint) }
h1 { color: var(--cord); font-size: clamp(2.2rem, 6vw, 4.6rem); line-height: 1 }
.knot { color: var(--knot) }
.free { color: var(--free); white-space: nowrap }
.lead { color: var(--cord); font-size: 1.2rem; line-height: 1.4 }
.note, .best { color: var(--gold) }

.row button { height: 3.5rem; padding-inline: 1.25rem; border-radius: 1rem }
.row .primary { padding-inline: 2rem; font-size: 1.3rem }

.hints { grid-column: 1 / -1; display: grid; grid-template-columns: repeat(3, 1fr); gap: 1rem 2rem; margin: 0; padding: 0 }
.hints li { display: grid; grid-template-columns: auto 1fr; align-items: center; gap: 0.9rem; margin: 0; color: var(--faint) }
.hints b { color: var(--cord) }

@media (width < 56rem) {
  .title { grid-template: 15rem auto auto / minmax(0, 1fr); align-content: start; gap: 1.5rem }
  .pitch { order: 1; padding-inline: 0.5rem }
  .lead { font-size: 1.1rem }
  .hints { order: 2; grid-template-columns: 1fr; padding: 0 0.5rem 2rem }
}
