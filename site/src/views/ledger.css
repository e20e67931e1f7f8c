.ledger :global(:is(tr, th)) { --row-background: var(--card); background: var(--card) }
.link { display: inline-flex; gap: 0.4rem; white-space: nowrap }

/* The table clips a cell that is too wide, and a row with balls missing would mislead. */
.seen { width: 27rem }
.seen :global(.run-length) { font-size: 25px }

/* The framed word is the key to the trays under the poured balls. */
.pour-note { margin-block: 0.2rem; font-size: 0.85rem; white-space: normal }
.pour-note span { padding-inline: 0.25rem; border: 1px solid var(--muted-foreground); border-radius: 5px; background: var(--tray); color: var(--foreground) }

.habit { color: var(--habit) }
span.verdict { display: inline-block; padding: 0.15rem 0.6rem; font-size: 0.9rem; white-space: normal }

.replay { width: min(40rem, 100vw - 1rem); max-width: none; padding: 0; border-radius: 20px }
.replay .panel { border: 0 }

@media (width < 73rem) {
  .seen { width: clamp(14rem, 100vw - 46rem, 18rem) }
}

/* On a phone each row is a card, whose balls get its whole width. */
@media (max-width: 48rem) {
  .ledger :global(td[data-label="Balls"]) { padding-inline-start: 0 }
  .ledger :global(td[data-label="Balls"])::before { display: none }
  .seen { width: min(20rem, 100%) }
}
