/* Buttons that don't fit beside the heading go above it, since the guesses were below. */
.top-line { display: flex; flex-wrap: wrap-reverse; align-items: center; justify-content: space-between; gap: 0.5rem 1rem }
header :global(button) { flex: none }
em { color: var(--habit) }

.verdict p { font-size: 0.95rem }

.streak-note { padding-top: 0.75rem; border-top: 1px solid var(--border); font: italic 1.05rem var(--font-heading); text-align: center }
