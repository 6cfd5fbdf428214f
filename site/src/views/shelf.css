.shelf { --gap: 0.6rem; --vial: 2.2rem; }
.controls {
  display: grid;
  grid-template-columns: repeat(auto-fill, minmax(3.7rem, 1fr));
  gap: 0.3rem;
}
.samples {
  display: grid;
  gap: 0.25rem;
  max-height: 28rem;
  padding: 2px;
  margin: -2px;
  overflow-y: auto;
}

.control, .sample {
  display: flex;
  align-items: center;
  height: auto;
  border: 1px solid var(--border);
  border-radius: var(--radius);
  background: var(--card);
  line-height: 1.25;
  user-select: none;
}
.control {
  flex-direction: column;
  gap: 0.3rem;
  padding: 0.5rem 0.1rem 0.35rem;
  overflow-wrap: anywhere;
}
.sample {
  justify-content: start;
  gap: 0.6rem;
  padding: 0.35rem 0.5rem;
  font-weight: 600;
  text-align: start;
  overflow-wrap: anywhere;
}
.control:hover, .sample:enabled:hover { border-color: var(--brass); }
.sample:disabled { border-color: transparent; background: none; font-weight: 400; opacity: 1; }
small { display: block; color: var(--muted-foreground); font-size: 0.75rem; font-weight: 400; }
.details { flex: 1; min-width: 0; }
.title { display: flex; flex-wrap: wrap; align-items: center; justify-content: space-between; gap: 0 0.4rem; }
