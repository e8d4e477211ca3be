@import "stet/look";

@palette { color: #ffc857 }

:root {
  color-scheme: dark;
  --table: #0c2430;
  --mat: #1b5163;
  --cord: #fbfaf5;
  --cord-edge: #0f3443;
  --knot: #ff8a70;
  --free: #6fe0c0;
  --accent-color: #ffc857;
}

body { background: var(--table) }

.mat { background: var(--mat); border-radius: 1.5rem; height: 80dvh }
