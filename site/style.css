@import "stet/look";

@palette { color: #23664a; gray: warm }

:root {
  --font-heading: "Iowan Old Style", "Palatino Linotype", Palatino, Georgia, serif;
  --paper: light-dark(#fbf7ec, #26241f);
  --tulip: light-dark(#cf3f74, #f07ba5);
}

/* A role or an age has one color wherever it appears. */
.tone-depot { --tone: light-dark(#5b7896, #8fabc9) }
.tone-grower { --tone: light-dark(#33875a, #63c28e) }
.tone-buyer { --tone: var(--tulip) }
.tone-disputed { --tone: #e3a11b }
.tone-fresh { --tone: #8fbf6b }
.tone-ripe { --tone: #e9c349 }
.tone-late { --tone: #e8863a }
.tone-wilted { --tone: #c2402f }

h1 { font-size: 2rem }
h2 { font-family: var(--font-heading); font-size: 1.4rem }

.shell > header { background: var(--paper) }
.brand { font: 700 1.25rem/1.1 var(--font-heading) }
.brand small {
  display: block;
  font: 600 0.65rem/1.5 var(--font-sans);
  letter-spacing: 0.12em;
  text-transform: uppercase;
}

.drawing {
  flex: none;
  width: 2.25rem;
  height: 2.25rem;
  fill: none;
  stroke: var(--primary-text);
  stroke-width: 1.4;
  stroke-linecap: round;
  stroke-linejoin: round;
}
.drawing .petal { fill: var(--tulip); stroke: none }
.brand .drawing { padding: 0; background: none; box-shadow: none }

.fleet { --column-width: 15rem; --gap: 1rem }
.fleet + .stats { margin-top: 1.75rem }
.holding { align-content: start }
.headline { display: grid; grid-template-columns: auto 1fr; column-gap: 0.75rem; align-items: center }
.headline .drawing { grid-row: span 2; width: 3rem; height: 3rem }
.headline h2 { margin: 0; font-size: 1.6rem }
.headline small { color: var(--muted-foreground) }

.figures { display: grid; grid-template-columns: 1fr; gap: 0.3rem; margin: 0 }
.figures > div { display: flex; justify-content: space-between; align-items: baseline; gap: 1rem }
.figures dd { margin: 0; font-weight: 600; font-variant-numeric: tabular-nums }

.dotted::before {
  content: "";
  display: inline-block;
  width: 0.6em;
  height: 0.6em;
  margin-inline-end: 0.55em;
  border-radius: 50%;
  background: var(--tone);
}

.pill {
  padding: 0.15em 0.55em;
  border-radius: 1em;
  background: color-mix(in srgb, var(--tone) 28%, transparent);
  white-space: nowrap;
}

.bar { display: flex; gap: 2px; height: 0.7rem; border-radius: 0.35rem; overflow: hidden }
.bar:empty { background: var(--muted) }
.bar > span { min-width: 3px; background: var(--tone) }
.bar-track { min-width: 5rem }
.bar, .pill, .dotted::before { print-color-adjust: exact }

/* The figures matter more than the bars, which go first when the table is short of room. */
.ageing th, .ageing th * { white-space: normal }
@media (max-width: 76rem) { .ageing tr > :nth-child(3) { display: none } }

@media (40rem < width <= 76rem) {
  :is(.slips, .invoices) :is(th, td) { min-width: 0; padding-inline: 0.4rem }
}

.due { white-space: nowrap }
.billing .invoices + .payments { margin-top: 1.5rem }

.slip-page { --column-width: 20rem; --gap: 2rem }
.matches small { white-space: normal }

/* A question's detail may be a long list, with a line for each item. */
dialog:not(.form-dialog) p { max-height: 55vh; overflow-y: auto; white-space: pre-line }
.form-dialog { width: 36rem }
.pair { display: grid; grid-template-columns: repeat(auto-fit, minmax(max(9rem, 40%), 1fr)); gap: 1rem }
.trio { display: grid; grid-template-columns: repeat(3, minmax(0, 1fr)); gap: 1rem }
.quantities { display: grid; gap: 0.5rem }
.quantities > div { display: flex; align-items: center; gap: 0.75rem }
.quantities > div > * { flex: none; width: min(7rem, 24%); min-width: 0; text-align: end }
.quantities > div > :first-child { flex: 1; text-align: start }
.quantities .drawing { width: 2.5rem; height: 2.5rem }
.settings { --column-width: 24rem; --gap: 2rem }
.terms > div > :not(:first-child) { width: min(6rem, 22%) }
@media (max-width: 40rem) {
  .terms > div { gap: 0.5rem }
  .terms .drawing { display: none }
}
.headline strong:last-child { grid-row: span 2 }

.notice { display: flex; flex-wrap: wrap; align-items: center; justify-content: space-between; gap: 0.5rem }

@media print { .screen-only { display: none } }
@media not print { .print-only { display: none } }
