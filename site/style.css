@import "stet/look";

@palette { color: #2f4590; gray: warm }

:root {
  --font-heading: "Iowan Old Style", "Palatino Linotype", Palatino, Georgia, "Liberation Serif", serif;
  --background: light-dark(#f8f4ec, #191715);
  --plate: light-dark(#e7dfd0, #35312c);
  --sheen: light-dark(#fbf8f1, #47423b);
  --hole: light-dark(#cfc5b2, #1d1b18);
  --brass: #b8964e;
  --alarm: light-dark(#b3261e, #ff958a);
  --safe: light-dark(#23694a, #7fd2a6);
}

main { padding-top: 0.6rem; }
h2 { margin: 0; font: 600 1.3rem var(--font-heading); }

.page {
  display: grid;
  grid-template-columns: minmax(0, 1fr);
  gap: 0.7rem;
  max-width: 88rem;
  margin-inline: auto;
  padding: 1rem clamp(1rem, 3vw, 2.5rem) 3rem;
}
p, small, .named { overflow-wrap: anywhere; }
.hint { margin: 0; color: var(--muted-foreground); font-size: 0.85rem; }
.eyebrow {
  color: light-dark(#7d6120, #d6b874);
  font-size: 0.72rem;
  font-weight: 700;
  letter-spacing: 0.12em;
  text-transform: uppercase;
}
.named { display: inline-flex; align-items: center; gap: 0.6rem; padding: 2px; }
td .named { min-width: 7.5rem; }
@media print, (width >= 48rem) { td .named { min-width: 12.5rem; } }

.setup { display: grid; gap: 2rem; grid-template-columns: minmax(0, 1fr); align-items: start; }
@media (width >= 80rem) { .setup { grid-template-columns: minmax(0, 1fr) 24rem; } }

.locked { margin-bottom: 1rem; }

/* A table that has a line for each position. */
.lines { --vial: 1.7rem; }
.lines :is(th, td):first-child { width: 1.5rem; font-weight: 700; }

@media screen and (width < 40rem) {
  .lines :is(th, td) {
    min-width: 0;
    padding-inline: 0.35rem;
    font-size: 0.8rem;
    white-space: normal;
  }
  .lines table { min-width: 0 !important; }
}

/* A badge on the side of a vial that's away from its number, which shows if --mark is set. */
.marked::after {
  content: var(--mark, none);
  position: absolute;
  top: calc(50% - 0.75em);
  left: calc(50% - 0.75em);
  transform: rotate(var(--turn)) translateY(2.15em) rotate(calc(-1 * var(--turn)));
  width: 1.5em;
  border-radius: 50%;
  background: var(--mark-color);
  box-shadow: 0 0 0 0.15em #fff;
  color: #fff;
  font: 800 calc(var(--vial) * 0.23) / 1.5 var(--font-sans);
  text-align: center;
  print-color-adjust: exact;
}

@media print {
  :root { --background: #fff; font-size: 13px; }
  .no-print { display: none !important; }
  .page { display: block; padding: 0; }
  .lines { --vial: 1.4rem; }
  .lines :is(tr, td) { height: auto; padding-block: 1px; }
}
