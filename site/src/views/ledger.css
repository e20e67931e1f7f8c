.link { display: inline-flex; gap: 0.4rem; white-space: nowrap }

/* The table clips a cell that is too wide, and a row with balls missing would mislead. */
.shown { width: 27rem }
.shown :global(.run-length) { font-size: 25px }

/* The framed word is the key to the trays under the poured balls. */
.pour-note { margin-block: 0.2rem; font-size: 0.85rem; white-space: normal }
.pour-note span { padding-inline: 0.25rem; border: 1px solid var(--muted-foreground); border-radius: 5px; background: var(--tray); color: var(--foreground) }

.habit { color: var(--habit) }

.replay { width: min(40rem, 100vw - 1rem) }

@media (width < 73rem) {
  .shown { width: clamp(14rem, 100vw - 46rem, 18rem) }
}

/* On a phone each row is a card, whose balls get its whole width. */
@media (max-width: 48rem) {
  .ledger :global(td[data-label="Balls"]) { padding-inline-start: 0 }
  .ledger :global(td[data-label="Balls"])::before { display: none }
  .shown { width: min(20rem, 100%) }
}
