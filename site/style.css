@import "stet/look";

@palette { color: #f5b72e }

:root {
  --font-heading: "Iowan Old Style", "Palatino Linotype", Palatino, Georgia, serif;
  --ink: #241537;
  --cream: #fdf3dc;
  --gold: #f9c440;
  --lilac: #bfaed9;
}

html, body { background: var(--ink) }

/* The piano is twice as wide as it's high, and is as large as leaves room for the controls. */
main.dark {
  container-type: inline-size;
  display: grid;
  grid-template-columns: minmax(0, 1fr) auto;
  gap: 0.6rem;
  width: min(100% - 1.5rem, max(34rem, 2 * (100dvh - var(--bars, 14.5rem))));
  margin-inline: auto;
  padding-block: 0.7rem;
  background: none;
  color: var(--cream);
}

main > * { grid-column: 1 / -1 }
main > header { display: flex; gap: 0 1.5rem; align-items: center; justify-content: space-between; height: 2.4rem }
h1 { grid-area: 1 / 1; align-self: center; margin: 0; color: var(--gold); font-size: 1.6rem }

.week { grid-area: 1 / 2; display: flex; gap: 0.3rem }
.week button { gap: 0 0.4rem; min-height: 2.4rem; padding: 0 0.6rem; border-color: #5c4580; background: #39265a; color: var(--cream); font-size: 0.875rem }
.week [aria-current="true"] { background: var(--cream); color: var(--ink) }

/* A day always has room for its figure, so that getting one moves nothing. */
.best { display: flex; gap: 0.1rem; align-items: center; width: calc(1em + 0.1rem + 1ch); height: 1lh; font-weight: 700 }
.best svg { flex: none; width: 1em; height: 1em; color: #c88a00; fill: var(--gold) }
.best.unearned svg { color: #8b76ad; fill: none }

.job { flex: none; font-size: 1rem; line-height: 1.2 }
.job p { margin: 0 }
.job strong { color: var(--gold) }
.score { display: flex; gap: 0.4rem; align-items: center; font-variant-numeric: tabular-nums }
.score progress { width: 6em; height: 0.6em; margin: 0; background: #5c4580 }
.score progress::-webkit-progress-bar { height: 100% }
.done .score { color: #8ee88a }

[role="status"] { margin: 0; font: italic 1.15rem / 1.1 var(--font-heading); text-align: end }

canvas {
  display: block;
  width: 100%;
  height: auto;
  border-radius: 6px;
  cursor: crosshair;
  touch-action: none;
  user-select: none;
  -webkit-user-select: none;
}

.controls {
  --gap: 0.4rem;
  display: flex;
  flex-wrap: wrap;
  gap: 0.6rem 1rem;
  align-items: center;
  justify-content: space-between;
}

.controls button { min-height: 2.75rem; color: var(--cream) }
.controls kbd { color: inherit; background: none; opacity: 0.8 }
.controls [role="group"] button { border-color: #5c4580; background: #39265a; font-size: 1rem }
.controls [role="group"] [aria-pressed="true"] { background: var(--cream); color: var(--ink) }

.controls .ghost:is(:hover, [aria-pressed="true"]) { background: #39265a }

/* A swatch is four tiles of what's in the jar. */
.swatch {
  width: 1.3rem;
  height: 1.3rem;
  border: 2px solid var(--ink);
  border-radius: 3px;
  background: repeating-conic-gradient(var(--one) 0 25%, var(--other) 0 50%);
}

.swatch.seed { --one: #f6dfae; --other: #6b4226 }
.swatch.honey { --one: #ffa50a; --other: #ffcd57 }
.swatch.chalk { --one: #fff; --other: #dccbee }

.ledger { display: flex; gap: 1rem; margin: 0; text-align: center; line-height: 1.2 }
.ledger div { display: flex; flex-direction: column-reverse }
.ledger dt { color: var(--lilac); font-size: 0.75rem }
.ledger dd { margin: 0; font-size: 1.15rem; font-weight: 700; font-variant-numeric: tabular-nums }

.stars {
  display: flex;
  flex-wrap: wrap;
  gap: 0.4rem 1rem;
  justify-content: space-between;
  margin: 0;
  padding: 0.6rem 0.3rem 0;
  border-top: 2px dotted #5c4580;
  color: var(--lilac);
  list-style: none;
}

.stars li, .stars span { display: flex; gap: 0.4rem; align-items: center; margin: 0 }
.stars svg { width: 1.35rem; height: 1.35rem }
.earned { color: var(--gold) }
.earned svg { fill: currentColor }

/* A spinning star can reach past the page's edge. This lets it show there, with no scrollbar. */
.stars span { contain: layout }

@media (prefers-reduced-motion: no-preference) {
  .earned svg { animation: stick-on 0.6s ease-out }
}

@keyframes stick-on {
  from { transform: scale(3) rotate(-140deg) }
}

dialog.report { width: 32rem; border: 6px double #7a2145; background: var(--cream); color: var(--ink) }
.report::backdrop { background: #24153755; backdrop-filter: none }
.report h2 { margin: 0 0 0.6rem; outline: none; color: #7a2145; font: bold 1.7rem var(--font-heading) }
.report dl { display: block; margin-block: 1rem }
.report dl div { display: flex; gap: 1rem; align-items: baseline; padding-block: 0.4rem; border-bottom: 1px solid #b9c6e4 }
.report dt { flex: 0 0 5.5rem; color: inherit; font-weight: 600 }
.report dd { margin: 0; color: #1d3a9b; font: italic 1.15rem var(--font-heading) }

/* Where the three buttons lack room, their words wrap, since a second row would be taller. */
.report .row { flex-wrap: nowrap; align-items: stretch; gap: 0.4rem }
.report button { flex: 0 1 auto; padding: 0 0.5rem; line-height: 1; white-space: normal }

@media (width < 23rem) {
  .report .row { display: grid; grid-template-columns: auto auto }
  .report .primary { grid-column: 1 / -1 }
}

.turn-hint { display: none; margin: 0; color: var(--lilac); text-align: center }

@container (width < 76rem) {
  .controls kbd { display: none }
}

@container (width < 64rem) {
  .ghost + .ghost .label { display: none }
  h1 { font-size: 1.25rem }
  [role="status"] { font-size: 1rem }
  .job { font-size: 0.875rem }
  .week .rest { display: none }
}

@container (width < 52rem) {
  .week button { gap: 0 0.3rem; padding: 0 0.35rem }
  main > header { gap: 0 0.75rem }
  .job { font-size: 0.8125rem }
  [role="status"] { font-size: 0.875rem }
  .ledger { order: 1; flex-basis: 100%; justify-content: space-around }
  .stars { display: grid; grid-template-columns: repeat(auto-fit, minmax(10.4rem, 1fr)); column-gap: 0; font-size: 0.8rem }
}

/* On a phone that's held sideways, the piano and its job matter more than the title or the figures,
   and the days go down the side. */
@media (height < 30rem) {
  :root { --bars: 7.4rem }
  .ghost .label { display: none }
}

@media (height < 30rem) and (width >= 34rem) {
  main.dark { width: min(100% - 1.5rem, max(40rem, 2 * (100dvh - var(--bars)) + 3.6rem)) }
  h1 { position: absolute; clip-path: inset(50%) }
  canvas { grid-area: 2 / 1; justify-self: center; max-width: max(25rem, 2 * (100dvh - var(--bars))) }
  .week { grid-area: 2 / 2; flex-direction: column; width: 3rem }
  .week button { flex: 1; flex-direction: column; min-height: 0; padding: 0; line-height: 1.1 }
}

/* On a small screen, the report gives up its white space, and not the size of its type. */
@media (height < 30rem), (width < 24rem) {
  dialog.report { padding: 0.5rem 1rem }
  .report h2 { margin: 0; line-height: 1.1 }
  .report p { margin: 0 }
  .report dl { margin-block: 0.2rem 0.5rem }
  .report dl div { gap: 0.5rem; padding-block: clamp(0px, (100dvh - 20rem) / 16, 0.25rem) }
  .report dt { font-size: 0.9rem }
  .report button { font-size: 1rem }
}

@media (width < 34rem) {
  h1 { grid-column: 1 / -1; text-align: center }
  .week { grid-area: 2 / 1 / auto / -1 }
  .week button { flex: 1; flex-direction: column; min-height: 2.75rem; padding: 0 }
  main > header { flex-direction: column; height: 5.2rem; justify-content: space-between; text-align: center }
  .score { justify-content: center }
  [role="status"] { min-height: 2.2em; font-size: 1rem; text-align: center }
  .controls { justify-content: center }
  .turn-hint { display: block }
}
