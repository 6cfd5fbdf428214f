.timeline { --vial: 1.9rem; margin-top: 1.5rem; }
.row { align-items: baseline; column-gap: 1rem; }
.scroller {
  display: grid;
  grid-template-columns: minmax(min-content, 1fr);
  gap: 0.4rem;
  overflow-x: auto;
}
.line { display: flex; align-items: center; font-size: 0.8rem; }

.title {
  position: sticky;
  left: 0;
  z-index: 1;
  flex: none;
  align-self: stretch;
  width: min(10.5rem, 34vw);
  background: var(--card);
  line-height: 1.5rem;
  overflow: hidden;
  text-overflow: ellipsis;
  white-space: nowrap;
}

.cell {
  display: grid;
  flex: 1 0 auto;
  place-items: center;
  width: 2.4rem;
  max-width: 5rem;
  min-height: 1.5rem;
}
.head {
  gap: 0.15rem;
  padding-block: 0.2rem 0.4rem;
  border-radius: var(--radius);
  font-weight: 600;
}
.current { background: color-mix(in srgb, var(--primary-text) 14%, transparent); }
.clock { color: var(--muted-foreground); font-size: 0.72rem; }

[data-ground="safe"], [data-ground="guard"] {
  background: color-mix(in srgb, var(--safe) 20%, transparent);
}
[data-ground="unsafe"] {
  background: linear-gradient(var(--border) 0 0) center / 100% 1px no-repeat;
}
[data-ground="guard"]::before {
  content: "";
  width: 0.65rem;
  height: 0.65rem;
  background: var(--foreground);
  rotate: 45deg;
}

b {
  width: 1.2rem;
  border-radius: 50%;
  background: #23794f;
  color: #fff;
  font-size: 0.7rem;
  line-height: 1.2rem;
  text-align: center;
}
[data-ground="unsafe"] b { background: #c62a20; }
