ul { display: grid; gap: 0.6rem; margin: 0; padding: 0; list-style: none; }
@media (width >= 40rem) { ul { max-height: 42rem; overflow-y: auto; } }

.flag {
  display: grid;
  gap: 0.4rem;
  padding: 0.7rem 0.8rem;
  border: 1px solid var(--border);
  border-radius: var(--radius);
  background: var(--card);
}
.flag header { display: flex; align-items: center; gap: 0.6rem; line-height: 1.2; }
.flag h3 { margin: 0; color: var(--alarm); font: 700 0.9rem var(--font-sans); }
.flag p { margin: 0; font-size: 0.85rem; line-height: 1.35; }
.flag footer { display: flex; flex-wrap: wrap; align-items: center; gap: 0.3rem 0.6rem; }

.all-clear {
  display: grid;
  justify-items: center;
  gap: 0.4rem;
  padding: 1.5rem 1.2rem;
  border-radius: var(--radius);
  background: color-mix(in srgb, var(--safe) 11%, var(--card));
  text-align: center;
}
.all-clear strong { color: var(--safe); font: 600 1.2rem var(--font-heading); }
.all-clear :global(svg) { width: 2.2rem; height: 2.2rem; color: var(--safe); }
