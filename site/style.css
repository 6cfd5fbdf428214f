@import "stet/look";

@palette { color: #2f4590; gray: warm }

:root {
  --font-heading: "Iowan Old Style", "Palatino Linotype", Palatino, Georgia, "Liberation Serif", serif;
  --paper: light-dark(#f8f4ec, #191715);
  --plate: light-dark(#e7dfd0, #35312c);
  --sheen: light-dark(#fbf8f1, #47423b);
  --hole: light-dark(#cfc5b2, #1d1b18);
  --brass: #b8964e;
  --alarm: light-dark(#b3261e, #ff958a);
  --safe: light-dark(#23694a, #7fd2a6);
}

html, body { background: var(--paper); }
h2 { margin: 0; font: 600 1.3rem var(--font-heading); }

.page { display: grid; grid-template-columns: minmax(0, 1fr); gap: 0.7rem; max-width: 88rem; margin-inline: auto; padding: 1rem clamp(1rem, 3vw, 2.5rem) 3rem; }
.hint { margin: 0; color: var(--muted-foreground); font-size: 0.85rem; }
.eyebrow { color: light-dark(#7d6120, #d6b874); font-size: 0.72rem; font-weight: 700; letter-spacing: 0.12em; text-transform: uppercase; }
.named { display: inline-flex; align-items: center; gap: 0.6rem; }

.setup { display: grid; gap: 2rem; grid-template-columns: minmax(0, 1fr); align-items: start; }
@media (width >= 70rem) { .setup { grid-template-columns: minmax(0, 1fr) 24rem; } }
