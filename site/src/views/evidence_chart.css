.evidence { display: flex; flex: 1; flex-direction: column; gap: 0.25rem; --axis: 2.3rem }

.odds { display: flex; flex-wrap: wrap; gap: 0 0.6rem; font-size: 0.95rem }
.odds .muted { flex: 1 0 9.5rem }
.key { color: var(--habit) }
.key strong { display: inline-block; min-width: 2.7em }

.chart { display: grid; flex: 1; grid-template-rows: minmax(11rem, 1fr) auto; gap: 0.4rem; margin: 1rem 0 0 var(--axis); cursor: ew-resize; user-select: none; touch-action: pan-y }
.has-poured .chart { row-gap: 1.75rem }
svg { overflow: visible }
.plot { width: 100%; height: 100% }

line { stroke: var(--border) }
.cursor { stroke: var(--muted-foreground); stroke-dasharray: 2 4 }
.bought { fill: white; opacity: 0.04 }
text { fill: var(--muted-foreground); font-size: 12px }
.guessed { stroke: var(--foreground) }
.guess-label { fill: var(--foreground); text-anchor: middle }
.poured { text-anchor: middle }
.level { text-anchor: end; dominant-baseline: central }

polyline {
  fill: none;
  stroke: var(--habit);
  stroke-width: 2;
  stroke-linejoin: round;
  vector-effect: non-scaling-stroke;
  animation: trace 1.2s linear;
}
polyline.truth { stroke-width: 4 }
circle { fill: var(--habit); stroke: var(--card); stroke-width: 2; animation: arrive 0.2s 1.1s backwards }

/* The margins keep the slider's thumb under the ball that it stands for. */
input {
  --inset: calc((100% - var(--axis)) / var(--balls) / 2 - 8px);
  width: auto;
  margin: 0 var(--inset) 0 calc(var(--axis) + var(--inset));
}

figcaption { margin: 0; font-size: 0.9rem; text-align: center }

@media (max-width: 66rem) {
  .odds { font-size: 0.85rem }
  .odds .muted { flex-basis: 100% }
}

.shelves { display: none; align-self: center; width: min(24rem, 100%) }

/* This is wide enough for a phone on its side. */
@media (max-width: 60rem) {
  .long .chart :global(.strip) { display: none }
  .shelves { display: block }
}

@keyframes trace {
  from { clip-path: inset(-10% 100% -10% 0) }
  to { clip-path: inset(-10% 0) }
}

@keyframes arrive {
  from { opacity: 0 }
}
