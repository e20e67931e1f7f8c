.seen { width: 21rem; max-width: 100% }
.habit { color: var(--habit) }
span.verdict { display: inline-block; padding: 0.15rem 0.6rem; font-size: 0.9rem }

.replay { width: min(40rem, 100vw - 1rem); max-width: none; padding: 0; border-radius: 20px }
.replay .panel { border: 0 }
