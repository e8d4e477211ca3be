@import "stet/look";

@palette { color: #ffc857; gray: cool }

:root {
  --table: #0b222d;
  --raised: #1b3e4e;
  --mat: #1a5066;
  --cord: #fbfaf5;
  --cord-edge: #0d2f3e;
  --faint: #a5c0cc;
  --knot: #ff8f75;
  --free: #6fe0c0;
  --gold: #ffc857;
  --font-size: 1rem;
  --radius: 0.75rem;
  --font-heading: ui-rounded, "SF Pro Rounded", "Nunito", system-ui, sans-serif;
}

html, body { background: var(--table); color: var(--cord) }

main {
  display: grid;
  grid-template: auto minmax(0, 1fr) / minmax(0, 1fr);
  gap: 0.75rem;
  max-width: 90rem;
  height: 100dvh;
  min-height: 20rem;
  margin-inline: auto;
  padding: 0.9rem clamp(0.6rem, 2.5vw, 2rem);
  background: none;
}

h1, h2, h3 { margin: 0; font-weight: 800 }
p { margin: 0 }
button { touch-action: manipulation }
button.primary { background: var(--gold); color: var(--table); font-weight: 800 }

/* Stet's own notices are outside `main`, and their buttons have dark words. */
:where(main) button:not(.primary, .choice, .plain, .link) { border-color: transparent; background: var(--raised) }

.waiting { place-self: center; color: var(--faint) }

/* A question and its reveal share this frame, so that the cord stays still from one to the other. */
.round { --panel: 7.5rem; display: grid; grid-template: minmax(0, 1fr) var(--panel) / minmax(0, 1fr); gap: 0.75rem; outline: none }
.panel { display: grid; align-items: center; align-content: center; gap: 0.75rem }
.panel h2 { font-size: clamp(1.2rem, 2.4vw, 1.6rem) }

@media (width < 46rem) and (orientation: portrait) {
  .round { --panel: 11.5rem }
}

@media (height < 32rem) and (orientation: landscape) {
  main { padding-block: 0.4rem }
}

/*
 * A media query's rem is the browser's font. A rule that makes text smaller has a limit in pixels
 * too, here and in the screens' own styles, so that a larger font doesn't bring it to more windows.
 */
@media (height < 32rem) and (height < 512px) and (orientation: landscape) {
  .round { --panel: 6.25rem }
  .panel h2 { font-size: 1.1rem }
}

/* In a short window, the frame gives what it can to the mat. */
@media (height < 32rem), (height < 46rem) and (orientation: portrait) {
  main:has(> header) { gap: 0.25rem; padding: 0.25rem 0.5rem }
  main > header { line-height: 1.5rem; height: 1.5rem }
  .round { gap: 0.25rem }
}

/*
 * Questions and reveals can't scroll, so they follow the browser's font only as far as they fit.
 * The frame needs a window of 35.5 by 20 rem, or 20 by 35.5 if it's upright.
 */
:root:has(.round, .waiting) { font-size: min(1rem, max(16px, round(down, var(--largest-font), 1px))) }
:root { --largest-font: min(100vw / 35.5, 100dvh / 20) }

@media (orientation: portrait) {
  :root { --largest-font: min(100vw / 20, 100dvh / 35.5) }
}

/* In these windows the question's panel doesn't give way, so the mat keeps its pixels by the font. */
@media (height >= 368px) and (orientation: landscape) {
  :root { --largest-font: min(100vw / 35.5, 100dvh / 20, (100dvh - 228px) / 8.75) }
}

@media (height >= 688px) and (orientation: portrait) {
  :root { --largest-font: min(100vw / 20, (100dvh - 464px) / 14) }
}
