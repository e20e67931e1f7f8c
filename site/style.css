@import "stet/look";

@palette { color: #f0c987; gray: cool }

:root {
  color-scheme: dark;
  --font-size: 16px;
  --font-heading: "Iowan Old Style", "Palatino Linotype", Palatino, Georgia, serif;
  --radius: 12px;

  /* The page is always dark, but the build checks contrast on a light one too. */
  --background: light-dark(white, #11141f);
  --card: light-dark(white, #1a1f2e);
  --popover: light-dark(white, #1a1f2e);
  --border: #2f374d;
  --foreground: light-dark(black, #f3ede2);
  --muted-foreground: light-dark(#555, #aeb4c6);
  --primary: #f3dfb8;
  --primary-foreground: #11141f;

  --gold: #f5bd45;
  --blue: #2f72dc;
  --tray: #363d52;
  --sensible: #7fc4e8;
  --against: #f0a860;
}

/* A habit has one color wherever it appears, and none is the color of a ball. */
.streaky { --habit: #ff8f85 }
.fair { --habit: #62d6ac }
.choppy { --habit: #c3a2ff }

h1, h2, h3 { font-family: var(--font-heading); font-weight: 600; letter-spacing: 0; margin: 0 }
h1 { font-size: clamp(1.35rem, 5vw, 2rem) }
h2 { font-size: clamp(1.4rem, 5vw, 1.9rem); line-height: 1.15 }
h3 { font-size: 1.25rem }
p, dl, dd, figure { margin: 0 }
:is(h2, section)[tabindex="-1"] { outline: none }

.panel {
  display: flex;
  flex-direction: column;
  gap: 1rem;
  min-width: 0;
  padding: clamp(0.9rem, 3vw, 1.5rem);
  border: 1px solid var(--border);
  border-radius: 20px;
  background: var(--card);
}

/* A sensible guess is framed in solid blue, and one against the evidence in dashed orange. */
.verdict {
  --tone: var(--against);
  padding: 0.7rem 1rem;
  border: 1px dashed color-mix(in srgb, var(--tone) 70%, transparent);
  border-radius: var(--radius);
  background: color-mix(in srgb, var(--tone) 9%, transparent);
}
.verdict.sensible { --tone: var(--sensible); border-style: solid }

@media (prefers-reduced-motion: reduce) {
  * { animation: none !important; transition: none !important }
}
