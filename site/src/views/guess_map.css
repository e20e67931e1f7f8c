.guess-map { flex-flow: row wrap; gap: 1rem 3rem; margin-top: 1rem }
.reading { display: grid; flex: 1 1 18rem; align-content: start; gap: 0.75rem }

figure { flex: 1.6 1 26rem; min-width: 0 }
figcaption { margin: 0; font-size: 0.85rem; text-align: center }
b { color: var(--habit) }

svg { display: block; width: calc(100% - 5rem); margin: 1.25rem 1rem 2rem 4rem; overflow: visible }
rect { fill: var(--background) }
circle { fill: var(--habit); stroke: var(--background) }
line { stroke: var(--muted-foreground); stroke-dasharray: 2 4 }
.yours { stroke: var(--primary); stroke-width: 2; stroke-dasharray: none }

text { fill: var(--muted-foreground); font-size: 13px; text-anchor: middle; dominant-baseline: central }
.lane { text-anchor: end }
.you { fill: var(--primary); font-weight: 700 }

/* The outline breaks a line that would run through a count. */
.more { fill: var(--foreground); stroke: var(--background); stroke-width: 6; stroke-linejoin: round; paint-order: stroke; font-size: 11px }
