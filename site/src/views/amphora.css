.shadow { fill: black; opacity: 0.35 }
.clay { fill: url(#clay) }
.handles { fill: none; stroke: #a04b28; stroke-width: 9; stroke-linecap: round }
.glaze { clip-path: url(#urn-body); fill: #2a1510 }
.meander { fill: none; stroke: #dd8753; stroke-width: 1.8; stroke-linecap: square }

text { font: 700 22px var(--font-heading); text-anchor: middle; dominant-baseline: central }
.paper { fill: #f6ead0 }
.habit { fill: #2a1510 }

.seal { fill: #98202b }
.seal text { fill: #ffd9cf }
.stamp { stroke: #cf5b5f }
.broken { opacity: 0; translate: 0 70px; rotate: 25deg; transition: all 0.6s ease-in }

.amphora { transform-origin: 0 200px }
.drawing { animation: rattle 0.5s linear infinite }

@keyframes rattle {
  25% { rotate: 1.5deg }
  75% { rotate: -1.5deg }
}
