@import "stet/look";

@palette { color: #2f4590; gray: warm }

:root {
  --font-heading: "Iowan Old Style", "Palatino Linotype", Palatino, Georgia, "Liberation Serif", serif;
  --paper: light-dark(#f8f4ec, #191715);
  --plate: light-dark(#e7dfd0, #35312c);
  --sheen: light-dark(#fbf8f1, #47423b);
  --hole: light-dark(#cfc5b2, #1d1b18);
  --brass: #b8964e;
  --alarm: light-dark(#b3261e, #ff958a);
  --safe: light-dark(#23694a, #7fd2a6);
}

body { background: var(--paper); }
h2 { font-size: 1.25rem; }
