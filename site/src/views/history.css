.history :global(:is(tr, th)) { --row-background: var(--card); background: var(--card) }

span.verdict { display: inline-block; padding: 0.15rem 0.6rem; font-size: 0.9rem; white-space: normal }

.entry { max-width: none; padding: 0; border-radius: 20px }
.entry .panel { border: 0 }
