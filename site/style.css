@import "stet/look";
@import "./src/screens/round.css";

@palette { color: #ffc857; gray: cool }

:root {
  --table: #0b222d;
  --raised: #1b3e4e;
  --mat: #1a5066;
  --cord: #fbfaf5;
  --cord-edge: #0d2f3e;
  --faint: #a5c0cc;
  --knot: #ff8f75;
  --free: #6fe0c0;
  --gold: #ffc857;
  --font-size: 1rem;
  --radius: 0.75rem;
  --font-heading: ui-rounded, "SF Pro Rounded", "Nunito", system-ui, sans-serif;
}

html, body { background: var(--table); color: var(--cord) }

main {
  display: grid;
  grid-template: auto minmax(0, 1fr) / minmax(0, 1fr);
  gap: 0.75rem;
  max-width: 90rem;
  height: 100dvh;
  min-height: 20rem;
  margin-inline: auto;
  padding: 0.9rem clamp(0.6rem, 2.5vw, 2rem);
  background: none;
}

h1, h2, h3 { margin: 0; font-weight: 800 }
p { margin: 0 }
button { touch-action: manipulation }
button.primary { background: var(--gold); color: var(--table); font-weight: 800 }

/* Stet's own notices are outside `main`, and their buttons have dark words. */
:where(main) button:not(.primary, .choice, .plain, .link) { border-color: transparent; background: var(--raised) }

@media (height < 32rem) and (orientation: landscape) {
  main { padding-block: 0.4rem }
}
