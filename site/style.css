@import "stet/look";

@palette { color: #f5b72e }

:root {
  --font-heading: "Iowan Old Style", "Palatino Linotype", Palatino, Georgia, serif;
  --ink: #241537;
  --cream: #fdf3dc;
  --gold: #f9c440;
  --lilac: #bfaed9;
}

html, body { background: var(--ink) }

/* The piano is twice as wide as it's high, and is as large as leaves room for the controls. */
main.dark {
  display: grid;
  gap: 0.6rem;
  width: min(100% - 1.5rem, max(36rem, 2 * (100dvh - 11.5rem)));
  margin-inline: auto;
  padding-block: 0.7rem;
  background: none;
  color: var(--cream);
}

main > header { display: flex; gap: 0 1.5rem; align-items: center; justify-content: space-between; height: 2.4rem }
h1 { flex: none; margin: 0; color: var(--gold); font-size: 1.6rem }

[role="status"] { margin: 0; font: italic 1.15rem / 1.1 var(--font-heading); text-align: end }

canvas {
  display: block;
  width: 100%;
  height: auto;
  border-radius: 6px;
  cursor: crosshair;
  touch-action: none;
  user-select: none;
  -webkit-user-select: none;
}

.controls {
  --gap: 0.4rem;
  display: flex;
  flex-wrap: wrap;
  gap: 0.6rem 1rem;
  align-items: center;
  justify-content: space-between;
}

.controls button { min-height: 2.75rem; color: var(--cream) }
.controls kbd { color: inherit; background: none; opacity: 0.8 }
.controls [role="group"] button { border-color: #5c4580; background: #39265a; font-size: 1rem }
.controls [role="group"] [aria-pressed="true"] { background: var(--cream); color: var(--ink) }

/* A swatch is four tiles of what's in the jar. */
.swatch {
  width: 1.3rem;
  height: 1.3rem;
  border: 2px solid var(--ink);
  border-radius: 3px;
  background: repeating-conic-gradient(var(--one) 0 25%, var(--other) 0 50%);
}

.swatch.seed { --one: #f6dfae; --other: #6b4226 }
.swatch.honey { --one: #ffa50a; --other: #ffcd57 }
.swatch.chalk { --one: #fff; --other: #dccbee }

.ledger { display: flex; gap: 1rem; margin: 0; text-align: center; line-height: 1.2 }
.ledger div { display: flex; flex-direction: column-reverse }
.ledger dt { color: var(--lilac); font-size: 0.75rem }
.ledger dd { margin: 0; font-size: 1.15rem; font-weight: 700; font-variant-numeric: tabular-nums }

.stars {
  display: flex;
  flex-wrap: wrap;
  gap: 0.4rem 1rem;
  justify-content: space-between;
  margin: 0;
  padding: 0.6rem 0.3rem 0;
  border-top: 2px dotted #5c4580;
  color: var(--lilac);
  list-style: none;
}

.stars li, .stars span { display: flex; gap: 0.4rem; align-items: center; margin: 0 }
.stars svg { width: 1.35rem; height: 1.35rem }
.earned { color: var(--gold) }
.earned svg { fill: currentColor }

@media (prefers-reduced-motion: no-preference) {
  .earned svg { animation: stick-on 0.6s ease-out }
}

@keyframes stick-on {
  from { transform: scale(3) rotate(-140deg) }
}

dialog.report { border: 6px double #7a2145; background: var(--cream); color: var(--ink) }
.report::backdrop { background: #24153755; backdrop-filter: none }
.report h2 { margin: 0; outline: none; color: #7a2145; font-size: 1.7rem }
.report dl { display: block; margin-block: 1rem }
.report dl div { display: flex; gap: 1rem; align-items: baseline; padding-block: 0.4rem; border-bottom: 1px solid #b9c6e4 }
.report dt { flex: 0 0 5.5rem; color: inherit; font-weight: 600 }
.report dd { margin: 0; color: #1d3a9b; font: italic 1.15rem var(--font-heading) }
