.row-list { margin-top: 1rem }

/* On a phone each row is a card, whose verdict gets a line of its own. */
.row-list :global(td:last-child) { flex-basis: 100% }

.reopened { width: min(64rem, 100vw - 1rem) }
header { display: flex; grid-column: 1 / -1; align-items: center; justify-content: space-between }

@media (min-width: 48rem) {
  .reopened :global(.panel) { display: grid; grid-template-columns: 1fr 1.25fr; column-gap: 2rem }
}
