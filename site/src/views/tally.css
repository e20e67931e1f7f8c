.tally { display: grid; grid-template-columns: repeat(3, 1fr); gap: 0; text-align: center }
.tally div + div { border-left: 1px solid var(--border) }

dt { color: var(--muted-foreground); font-size: 0.85rem }
dd { font: 600 1.8rem/1.15 var(--font-heading) }
