.summary {
  display: grid;
  grid-template-columns: minmax(0, 8fr) minmax(0, 5fr);
  align-content: start;
  gap: 1.75rem 3rem;
  padding-block: 1rem 2rem;
  outline: none;
}

.result { grid-column: 1 / -1; display: flex; flex-wrap: wrap; align-items: center; justify-content: space-between; gap: 1rem }
.result h2 { font-size: clamp(2.2rem, 6vw, 3.4rem); line-height: 1.1 }
.result button { height: 3rem; padding-inline: 1.25rem }
.notice { flex-basis: 100%; color: var(--faint); text-align: end; overflow-wrap: anywhere }
.notice:empty { margin-top: -1rem }
.best { color: var(--gold); font-size: 1.15rem }

.cords p { margin-block: 0.25rem 1rem; color: var(--faint); font-size: 0.9rem }
.tiles { display: grid; grid-template-columns: repeat(4, minmax(0, 1fr)); gap: 0.6rem }

.tile { display: grid; gap: 0; padding: 0.3rem; border-radius: 0.8rem; background: var(--mat); cursor: pointer }
.tile:hover { filter: brightness(1.15) }
.tile span { display: flex; align-items: center; gap: 0.25rem; padding-inline: 0.25rem; color: var(--free); font-size: 0.85rem }
.missed { box-shadow: inset 0 0 0 2px var(--knot) }
.missed span { color: #ffb5a3 }

@media (width < 56rem) {
  .summary { grid-template-columns: minmax(0, 1fr) }
  .tiles { grid-template-columns: repeat(3, minmax(0, 1fr)) }
  .cords { order: 1 }
}
