/*
 * How a question or a reveal shares out the window: a header, the mat, and a panel under the mat.
 * The rows, the page's font and the limits of a packed question depend on each other, so they're
 * all here. What's in the panel is arranged by question.css and reveal.css.
 *
 * style.css imports this sheet, so it isn't tied to one view. In a media query, a rem is the
 * browser's font. A rule that makes text smaller has a limit in pixels too, here and in the screens'
 * own styles, so that a larger font doesn't bring it to more windows.
 */

.round { --panel: 7.5rem; display: grid; grid-template-columns: minmax(0, 1fr); gap: 0.75rem; outline: none }
.panel { display: grid; align-items: center; align-content: center; gap: 0.75rem }
.panel h2 { font-size: clamp(1.2rem, 2.4vw, 1.6rem) }

/*
 * The two have the same rows, so that the cord stays still when it's answered. But if a verdict or
 * a shared link doesn't fit the panel, the mat gives way.
 */
.asking { grid-template-rows: minmax(0, 1fr) var(--panel) }
.revealing { grid-template-rows: minmax(0, 1fr) minmax(var(--panel), auto) }

/* In these windows, question.css, reveal.css and share.css stack what's in the panel. */
@media (width < 46rem) and (orientation: portrait) {
  .round { --panel: 11.5rem }
}

@media (height < 32rem) and (height < 512px) and (orientation: landscape) {
  .round { --panel: 6.25rem }
  .panel h2 { font-size: 1.1rem }
}

/* In a short window the header, the padding and the two gaps shrink to 2.5rem in all. */
@media (height < 32rem), (height < 46rem) and (orientation: portrait) {
  main:has(> header) { gap: 0.25rem; padding: 0.25rem 0.5rem }
  main > header { line-height: 1.5rem; height: 1.5rem }
  .round { gap: 0.25rem }
}

/*
 * Questions and reveals can't scroll, so they follow the browser's font only as far as they fit.
 * So does the wait for a cord, or its header would change size.
 */
:root:has(.round, .waiting) { font-size: min(1rem, max(16px, round(down, var(--largest-font), 1px))) }

/*
 * The words and controls need a window of 35.5 by 20 rem, either way up, which is 568 by 320 with a
 * 16-pixel font. And the font has to leave the mat its pixels:
 * - `--rems-off-mat` is the height of all but the mat, in a short window. It's the 2.5rem above, and
 *   that window's `--panel`.
 * - `--least-mat` has room for two-pixel gaps. For those the largest close-up is 219 pixels high,
 *   and its rim in mat.css adds 8. An upright pair needs that twice, and the gap between.
 * The last pixel or so is rounding, to make each limit below a whole number of rems.
 */
:root { --font-leaving-mat: calc((100dvh - var(--least-mat)) / var(--rems-off-mat)) }

@media (orientation: landscape) {
  :root {
    --rems-off-mat: calc(2.5 + 6.25);
    --least-mat: 228px;
    --largest-font: min(100vw / 35.5, 100dvh / 20, var(--font-leaving-mat));
  }
}

/* Upright, a window that's tall enough for the mat is tall enough for the words. */
@media (orientation: portrait) {
  :root {
    --rems-off-mat: calc(2.5 + 11.5);
    --least-mat: 464px;
    --largest-font: min(100vw / 20, var(--font-leaving-mat));
  }
}

/*
 * Under these heights, even a 16-pixel font wouldn't leave the mat its pixels. So a question is
 * packed: its panel gives way in place of the font. Each limit is `--least-mat` plus 16 pixels times
 * `--rems-off-mat`, and has to change with them, since a media query can't read a variable. It's
 * given in rems too, which lowers it for a font under 16 pixels.
 *
 * question.css asks for a packed question by its container's name, so it needs no limits of its own.
 * The mat stops growing before a place would be tall enough to turn its cord on end.
 */
@media (height < 23rem) and (height < 368px) and (orientation: landscape) {
  :root { --largest-font: min(100vw / 35.5, 100dvh / 20) }

  .asking {
    container: packed-flat / inline-size;
    grid-template-rows: minmax(0, 16rem) minmax(2.75rem, 1fr);
  }
}

/* Upright, a lone cord has room enough, and only a pair is packed. */
@media (height < 43rem) and (height < 688px) and (orientation: portrait) {
  :root { --largest-font: min(100vw / 20, 100dvh / 35.5) }

  .asking.pair {
    container: packed-upright / inline-size;
    grid-template-rows: minmax(0, 32rem) minmax(4.25rem, 1fr);
  }
}
