.mantel { display: grid; grid-template-columns: repeat(10, 1fr); gap: 0.5rem; width: min(26rem, 100%) }

svg { width: 100% }
path { fill: var(--border) }
.opened { fill: var(--against) }
.sensible { fill: var(--sensible) }
.mark { fill: none; stroke: var(--background); stroke-width: 14; stroke-linecap: round; stroke-linejoin: round }
