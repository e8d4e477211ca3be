.mat { display: grid; grid-auto-flow: column; grid-auto-columns: 1fr; gap: min(0.6rem, 1.2dvh); min-height: 0 }

.place {
  position: relative;
  container-type: size;
  overflow: hidden;
  border-radius: min(1.25rem, 3vmin);
  background: radial-gradient(circle at 50% 45%, #20607a, var(--mat) 75%);
}

@media (orientation: portrait) {
  .mat { grid-auto-flow: row; grid-auto-rows: 1fr }
}

/* A pair that's asked about needs almost all of a small phone's width, to have room for its names. */
@media (width < 40rem) and (orientation: landscape) {
  .candidates { margin-inline: -0.375rem }
}

/* The name and the caption have a strip along the top, and every crossing is in the picture below. */
.labels, .picture { --strip: 2.75em; font-size: min(1rem, max(16px, min(100cqw / 26, 100cqh / 18))) }
.labels { display: flex; align-items: center; gap: 0.4em; height: var(--strip); padding: 0.25em 0.6em 0 }
.name, .caption { border-radius: 1rem; line-height: 1.1 }
.name { padding: 0.36em 0.77em; background: var(--table); font-size: 1.1em; white-space: nowrap }
.caption { padding: 0.1em 0.7em; background: var(--cord-edge); color: var(--faint) }

/* They lie over a tail that strays into the strip. */
.labels > * { z-index: 1 }

/* The demonstration runs backward too, so it keeps its stamps but not its running commentary. */
.demo .place:not(.taut) .caption { display: none }
.demo .picture { --strip: 0px }

/*
 * A question leaves the strip clear too, so that the cord stays still when it's answered. But it
 * first takes the height that any tangle `--needs` for three-pixel gaps. That's just over half a
 * pixel for each of the picture's units, of which the largest close-up has 657.
 */
.picture {
  --rim: 0.25rem;
  --needs: 330px;
  --room: calc(100cqh - 2 * var(--rim));
  --drop: clamp(0px, var(--room) - var(--needs), var(--strip));
  --gutter: 0px;
  --name-room: 3.25em;
  position: absolute;
  inset: calc(var(--rim) + var(--drop)) var(--rim) var(--rim) max(var(--rim), var(--gutter));
}

.pulled .picture { --drop: var(--strip) }

/*
 * A close-up that takes any of the strip leaves its name a gutter down the side instead. The whole
 * table needs none, since no tangle gets as far as the plug or the earbuds. The factor of 1000
 * only stands in for an "if": taking even a sliver of the strip gives the whole gutter.
 */
.candidates .close-up .picture { --gutter: min(1000 * (var(--strip) - var(--drop)), var(--name-room)) }

/*
 * A place that's under 26 by 18 rem has smaller labels. But a font over 16 pixels takes room from
 * the mat, and that mustn't shrink the labels. So each extra pixel of font lowers the limits of 416
 * and 288 pixels by more than it takes from a place. That's a little over 1 pixel of width, for the
 * padding, and some tens of pixels of height at most. The 2 and the 100 are just safely above those.
 */
@container (width < min(26rem, 416px - 2 * (1rem - 16px))) or (height < min(18rem, 288px - 100 * (1rem - 16px))) {
  .labels, .picture { --strip: 2rem; font-size: 1rem }
  .picture { --name-room: 2.1rem }
  .labels { padding: 0.15rem 0.3rem 0 }
  .name { padding: 0.2rem 0.5rem; font-size: 0.9rem }
  .caption { padding: 0 0.5rem; border-radius: 0.5rem; font-size: 0.8rem }
}

@container (height < 15rem) {
  .picture { --rim: 0px }
}

/*
 * The largest close-up leaves only a letter's width of a place this narrow. The name then lies on
 * the edge, and takes its button's color so as not to merge with the line between the two places.
 */
@container (width < 19rem) {
  .candidates .picture { --rim: 0px; --name-room: 1.1rem }
  .candidates .labels { padding-inline: 0 }

  .candidates .name {
    width: 1.1rem;
    padding-inline: 0;
    border-radius: 0 0.4rem 0.4rem 0;
    background: var(--knot);
    color: var(--table);
    text-align: center;
  }
}

/*
 * In a tall space the cord hangs from its earbuds, so that it can be drawn larger. The height that it
 * `--needs` is then for the table's 1000 units of length, or the largest close-up's 785.
 */
@container (orientation: portrait) {
  .picture {
    --needs: 501px;
    --room: 98cqh;
    inset: calc(50% + var(--drop) / 2) auto auto calc(50% + var(--gutter) / 2);
    width: calc(var(--room) - var(--drop));
    height: min(98cqw, 100cqw - var(--gutter));
    translate: -50% -50%;
    rotate: -90deg;
  }

  .close-up .picture { --needs: 394px }
}

/* A taut knot is small and in the middle, so the stamp can leave the strip if there's room. */
.taut .caption {
  position: absolute;
  inset: auto auto 14% 50%;
  padding: 0 0.8em;
  border-radius: 0.5em;
  background: var(--free);
  color: var(--table);
  font-weight: 800;
  white-space: nowrap;
  translate: -50%;
  rotate: -3deg;

  /* A font over 16 pixels takes room from the mat. The words make up for that, but not the height. */
  --growth: max(1rem - 16px, 0px);
  font-size: clamp(1.2rem, min(7cqw + var(--growth) / 4, 7cqh + min(5 * var(--growth), 0.6rem)), 2.4rem);
  line-height: calc(1.8 * clamp(1.2rem, 7cqmin, 2.4rem));
}

.knotted .caption { background: var(--knot) }

@container (orientation: portrait) {
  .taut .caption { inset: 22% auto auto 76% }
}

@container (height < 15rem) {
  .taut .caption { inset: 0.3rem auto auto max(50%, 10rem); line-height: 1.68rem }
}

@media (prefers-reduced-motion: no-preference) {
  .taut .caption { animation: stamp 0.3s cubic-bezier(0.2, 1.4, 0.5, 1) }
  .taut .picture > :global(svg) { animation: twang 0.5s ease-out }
}

@keyframes stamp {
  from { scale: 1.8; opacity: 0 }
}

@keyframes twang {
  15% { translate: 0 -7px }
  35% { translate: 0 5px }
  55% { translate: 0 -3px }
  75% { translate: 0 1px }
}
