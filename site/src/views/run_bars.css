figure { align-self: end }

.run-bars { display: flex; align-items: end; gap: 0.4rem; font-size: 0.85rem; text-align: center }
.run-bars div { display: flex; flex: 1; flex-direction: column-reverse }

dt { border-top: 1px solid var(--border); color: var(--muted-foreground) }
dd::after { content: ""; display: block; height: calc(var(--count) * 2px); border-radius: 4px 4px 0 0; background: #d98a58 }

figcaption { margin: 0; font-size: 0.85rem; text-align: center }
