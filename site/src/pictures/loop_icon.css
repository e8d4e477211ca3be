svg { width: 4rem; height: 3.4rem; padding: 0.25rem; border-radius: 0.6rem; background: var(--mat) }
path { fill: none }
.edge { stroke: var(--mat); stroke-width: 10 }
.wire { stroke: var(--cord); stroke-width: 4; stroke-linecap: round }
