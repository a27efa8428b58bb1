@import "stet/look";

@palette { color: #f5b72e }

:root {
  --font-heading: "Iowan Old Style", "Palatino Linotype", Palatino, Georgia, serif;
  --ink: #241537;
  --cream: #fdf3dc;
  --gold: #f9c440;
}

html, body { background: var(--ink) }

/* The piano is twice as wide as it's high, and is as large as leaves room for the controls. */
main.dark {
  display: grid;
  gap: 0.6rem;
  width: min(100% - 1.5rem, max(36rem, 2 * (100dvh - 11.5rem)));
  margin-inline: auto;
  padding-block: 0.7rem;
  background: none;
  color: var(--cream);
}

h1 { margin: 0; color: var(--gold); font-size: 1.6rem }

canvas { display: block; width: 100%; height: auto; border-radius: 6px }
