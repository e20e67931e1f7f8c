.row-list { margin-top: 1rem }
.ledger :global(:is(tr, th)) { --row-background: var(--card); background: var(--card) }
span.verdict { display: inline-block; padding: 0.15rem 0.6rem; font-size: 0.9rem; white-space: normal }

/* On a phone each row is a card, whose verdict gets a line of its own. */
.ledger :global(td:last-child) { flex-basis: 100% }

.reopened { width: min(64rem, 100vw - 1rem); max-width: none; padding: 0; border-radius: 20px }
.reopened .panel { border: 0 }
header { display: flex; grid-column: 1 / -1; align-items: center; justify-content: space-between }

@media (min-width: 48rem) {
  .reopened .panel { display: grid; grid-template-columns: 1fr 1.25fr; column-gap: 2rem }
}
