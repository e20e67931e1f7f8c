header { display: flex; align-items: start; justify-content: space-between; gap: 1rem }
header :global(button) { flex: none }
em { color: var(--habit) }

.verdict { padding: 0.7rem 1rem; border: 1px dashed #f0a860; border-radius: var(--radius); background: #f0a86014 }
.verdict.sensible { border: 1px solid #7fc4e866; background: #7fc4e814 }
.verdict p { font-size: 0.95rem }

.streak-note { padding-top: 0.75rem; border-top: 1px solid var(--border); font: italic 1.05rem var(--font-heading); text-align: center }
