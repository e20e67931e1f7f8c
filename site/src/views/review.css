.verdicts { display: grid; grid-template-columns: repeat(4, 1fr); gap: 0.75rem }
.verdict { display: flex; flex-direction: column-reverse; justify-content: start }
dt { color: var(--foreground); font-size: 0.95rem }
dd { color: var(--tone); font: 600 2.4rem/1.1 var(--font-heading) }

footer { display: flex; flex-wrap: wrap; align-items: center; justify-content: space-between; gap: 1rem }
footer p { max-width: 42rem; font-size: 0.9rem }

@media (max-width: 56rem) {
  .verdicts { grid-template-columns: 1fr 1fr }
}
