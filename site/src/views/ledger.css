.ledger :global(:is(tr, th)) { --row-background: var(--card); background: var(--card) }
.link { display: inline-flex; gap: 0.4rem; white-space: nowrap }

/* The table clips a cell that is too wide, and a row with balls missing would mislead. */
.seen { width: clamp(min(14rem, 100vw - 11rem), 100vw - 46rem, 27rem) }
.habit { color: var(--habit) }
span.verdict { display: inline-block; padding: 0.15rem 0.6rem; font-size: 0.9rem; white-space: normal }

.replay { width: min(40rem, 100vw - 1rem); max-width: none; padding: 0; border-radius: 20px }
.replay .panel { border: 0 }
