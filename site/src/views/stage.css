.stage {
  position: relative;
  justify-content: space-evenly;
  background: radial-gradient(60% 38% at 50% 26%, #4a3a3c, transparent), var(--card);
}

.urn-number { position: absolute; top: 1rem; color: var(--muted-foreground); font: italic 1.25rem var(--font-heading) }

svg { width: 100%; max-height: max(17rem, 100svh - 15rem); overflow: visible; --mouth-x: 250px; --mouth-y: -225px }

/* A ball hops from the urn's mouth to its place, and its link and number appear as it lands. */
svg :global(.flight) { animation: drift 0.5s ease-in-out }
svg :global(.ball) { animation: hop 0.5s; transform-box: fill-box; transform-origin: center }
svg :global(.repeat), svg :global(.run-length) { animation: appear 0.15s 0.45s backwards }

@keyframes drift {
  from { translate: calc(var(--mouth-x) - var(--x)) 0 }
}

@keyframes hop {
  from { translate: 0 calc(var(--mouth-y) - var(--y)); scale: 0.4; animation-timing-function: ease-out }
  30% { translate: 0 calc(var(--mouth-y) - var(--y) - 30px); scale: 1; animation-timing-function: ease-in }
}

@keyframes appear {
  from { opacity: 0 }
}
