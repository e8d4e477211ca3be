.mat { display: grid; grid-auto-flow: column; grid-auto-columns: 1fr; gap: min(0.6rem, 1.2dvh); min-height: 0 }

.place {
  position: relative;
  container-type: size;
  overflow: hidden;
  border-radius: 1.25rem;
  background: radial-gradient(circle at 50% 45%, #20607a, var(--mat) 75%);
}

.picture { position: absolute; inset: 0.25rem }

@container (height < 15rem) {
  .picture { inset: 0 }
}

/* In a tall space the cord hangs from its earbuds, so that it can be drawn larger. */
@container (orientation: portrait) {
  .picture {
    inset: 50% auto auto 50%;
    width: 98cqh;
    height: 98cqw;
    translate: -50% -50%;
    rotate: -90deg;
  }
}

@media (orientation: portrait) {
  .mat { grid-auto-flow: row; grid-auto-rows: 1fr }
}

.name, .caption { position: absolute; z-index: 1; border-radius: 2rem; white-space: nowrap }
.name { inset: 0.75rem auto auto 0.75rem; padding: 0.35rem 0.85rem; background: var(--table); font-size: 1.1rem }
.caption { inset: auto auto 0.6rem 0.75rem; padding: 0.15rem 0.7rem; background: var(--cord-edge); color: var(--faint) }

/* While the question is open, a cord that reaches the corner lies over its name. */
.place:not(:has(.caption)) .name { z-index: auto }

@container (width < 26rem) {
  .name { inset: 0.4rem auto auto 0.4rem; padding: 0.1rem 0.6rem; font-size: 0.95rem }
  .caption { inset: auto auto 0.3rem 0.4rem; font-size: 0.8rem }
}

.taut .caption {
  inset: auto auto 14% 50%;
  padding: 0.15em 0.8em;
  border-radius: 0.5em;
  background: var(--free);
  color: var(--table);
  font-size: clamp(1.2rem, 7cqmin, 2.4rem);
  font-weight: 800;
  translate: -50%;
  rotate: -3deg;
}

.knotted .caption { background: var(--knot) }

@container (orientation: portrait) {
  .taut .caption { inset: 22% auto auto 76% }
}

@media (prefers-reduced-motion: no-preference) {
  .taut .caption { animation: stamp 0.3s cubic-bezier(0.2, 1.4, 0.5, 1) }
  .taut .picture > :global(svg) { animation: twang 0.5s ease-out }
}

@keyframes stamp {
  from { scale: 1.8; opacity: 0 }
}

@keyframes twang {
  15% { translate: 0 -7px }
  35% { translate: 0 5px }
  55% { translate: 0 -3px }
  75% { translate: 0 1px }
}
