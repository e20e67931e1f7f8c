.paints { position: absolute; width: 0; height: 0 }
.strip { display: block; width: 100% }

.socket { fill: var(--border) }
.tray { fill: var(--tray); stroke: var(--muted-foreground); stroke-width: 2 }

.ball.gold { fill: url(#gold-ball) }
.ball.blue { fill: url(#blue-ball) }

.ring { fill: none; stroke: var(--foreground); stroke-width: 2.5 }

.repeat { stroke-width: 18; opacity: 0.6 }
.repeat.gold { stroke: var(--gold) }
.repeat.blue { stroke: var(--blue) }

.run-length { font-size: 18px; font-weight: 700; text-anchor: middle; dominant-baseline: central }
.run-length.gold { fill: #3a2404 }
.run-length.blue { fill: white }
