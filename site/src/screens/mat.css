.mat { display: grid; grid-auto-flow: column; grid-auto-columns: 1fr; gap: min(0.6rem, 1.2dvh); min-height: 0 }

.place {
  position: relative;
  container-type: size;
  overflow: hidden;
  border-radius: min(1.25rem, 3vmin);
  background: radial-gradient(circle at 50% 45%, #20607a, var(--mat) 75%);
}

@media (orientation: portrait) {
  .mat { grid-auto-flow: row; grid-auto-rows: 1fr }
}

/* The name and the caption have a strip along the top, and every crossing is in the picture below. */
.labels, .picture { --strip: 2.75rem }
.labels { display: flex; align-items: center; gap: 0.4rem; height: var(--strip); padding: 0.25rem 0.6rem 0 }
.name, .caption { border-radius: 1rem; line-height: 1.1 }
.name { padding: 0.4rem 0.85rem; background: var(--table); font-size: 1.1rem; white-space: nowrap }
.caption { padding: 0.1rem 0.7rem; background: var(--cord-edge); color: var(--faint) }

/* They lie over a tail that strays into the strip. While the question is open, they lie under all. */
.pulled .labels > * { z-index: 1 }

/*
 * A question leaves the strip clear too, so that the cord stays still when it's answered. But it
 * first takes the height that any tangle `--needs` for three-pixel gaps.
 */
.picture {
  --rim: 0.25rem;
  --needs: 330px;
  --room: calc(100cqh - 2 * var(--rim));
  --drop: clamp(0px, var(--room) - var(--needs), var(--strip));
  position: absolute;
  inset: calc(var(--rim) + var(--drop)) var(--rim) var(--rim);
}

.pulled .picture { --drop: var(--strip) }

@container (width < 26rem) or (height < 18rem) {
  .labels, .picture { --strip: 2rem }
  .labels { padding: 0.15rem 0.3rem 0 }
  .name { padding: 0.2rem 0.5rem; font-size: 0.9rem }
  .caption { padding: 0 0.5rem; border-radius: 0.5rem; font-size: 0.8rem }
}

@container (height < 15rem) {
  .picture { --rim: 0px }
}

/* In a tall space the cord hangs from its earbuds, so that it can be drawn larger. */
@container (orientation: portrait) {
  .picture {
    --needs: 501px;
    --room: 98cqh;
    inset: calc(50% + var(--drop) / 2) auto auto 50%;
    width: calc(var(--room) - var(--drop));
    height: 98cqw;
    translate: -50% -50%;
    rotate: -90deg;
  }

  .close-up .picture { --needs: 394px }
}

/* A taut knot is small and in the middle, so the stamp can leave the strip if there's room. */
.taut .caption {
  position: absolute;
  inset: auto auto 14% 50%;
  padding: 0.15em 0.8em;
  border-radius: 0.5em;
  background: var(--free);
  color: var(--table);
  font-size: clamp(1.2rem, 7cqmin, 2.4rem);
  font-weight: 800;
  line-height: 1.5;
  white-space: nowrap;
  translate: -50%;
  rotate: -3deg;
}

.knotted .caption { background: var(--knot) }

@container (orientation: portrait) {
  .taut .caption { inset: 22% auto auto 76% }
}

@container (height < 15rem) {
  .taut .caption { inset: 0.3rem auto auto max(50%, 10rem); line-height: 1.1 }
}

@media (prefers-reduced-motion: no-preference) {
  .taut .caption { animation: stamp 0.3s cubic-bezier(0.2, 1.4, 0.5, 1) }
  .taut .picture > :global(svg) { animation: twang 0.5s ease-out }
}

@keyframes stamp {
  from { scale: 1.8; opacity: 0 }
}

@keyframes twang {
  15% { translate: 0 -7px }
  35% { translate: 0 5px }
  55% { translate: 0 -3px }
  75% { translate: 0 1px }
}
