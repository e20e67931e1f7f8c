.page { max-width: 76rem; margin: 0 auto; padding: clamp(0.6rem, 2vw, 1.25rem) }

header { display: flex; flex-wrap: wrap; align-items: center; gap: 0.25rem 2rem; margin-bottom: 1rem }
h1 { flex: 1; white-space: nowrap }

.purse { min-width: 6rem; color: var(--muted-foreground); text-align: right }
.purse strong { color: var(--foreground); font: 600 1.7rem var(--font-heading) }

/* The focus ring is drawn inside a tab, so the space between the words has to be the tabs' own. */
.screens { gap: 0 }
.screens :global([role="tab"]) { padding-inline: 0.65rem }

main :global([role="tabpanel"]) { margin: 0; padding: 0 }

@media (max-width: 48rem) {
  header { column-gap: 0.5rem; margin-bottom: 0.6rem }
  .screens { order: 1; width: 100% }
}
