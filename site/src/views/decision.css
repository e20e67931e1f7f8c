.choices { display: grid; flex: 1; gap: 0.75rem }

.choice {
  display: flex;
  align-items: center;
  justify-content: space-between;
  gap: 0.5rem;
  padding: 1rem 1.5rem;
  border: 1px solid color-mix(in srgb, var(--habit) 40%, var(--card));
  border-radius: 16px;
  background: color-mix(in srgb, var(--habit) 7%, var(--card));
  text-align: left;
  white-space: normal;
  transition: background 0.15s, border-color 0.15s, opacity 0.3s;
}

@media (hover: hover) {
  .choice:hover:not([aria-disabled="true"]) {
    border-color: var(--habit);
    background: color-mix(in srgb, var(--habit) 16%, var(--card));
  }
}

[aria-disabled="true"] { opacity: 0.55; cursor: default }

strong { display: block; color: var(--habit); font: 600 1.8rem var(--font-heading) }
small { display: block; color: var(--foreground); font-size: 1rem }

svg { flex: none; width: clamp(7.5rem, 15vw, 11rem); max-width: 100%; height: auto }
circle { fill: url(#blue-ball) }
circle.same { fill: url(#gold-ball) }
path, rect { fill: none; stroke: var(--muted-foreground); opacity: 0.6 }
text { fill: var(--muted-foreground); font-size: 11px; text-anchor: middle }

.offer { display: flex; align-items: center; justify-content: space-between; gap: 0.5rem 1rem }
.offer button { flex: none; min-height: 3rem; padding-inline: 1.25rem }

/* On a phone the choices share a row, so that they fit on one screen with the balls. */
@media (max-width: 40rem) {
  .how { order: 1; font-size: 0.9rem; text-align: center }
  .choices { grid-template-columns: repeat(3, minmax(0, 1fr)); gap: 0.5rem }
  .choice { flex-direction: column; padding: 0.6rem 0.4rem 0; text-align: center }
  strong { font-size: 1.3rem }
  small { font-size: 0.8rem; line-height: 1.25 }
  text { display: none }
  .offer { flex-direction: column-reverse; align-items: stretch; font-size: 0.9rem; text-align: center }
}
